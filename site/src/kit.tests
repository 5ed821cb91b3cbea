// The kit, as a player meets it on the page. Tiles and rows are counted from 1.
import test_tabs
import ./playing { click_with, dig, kit_left, open_street, refusal_in, run_trial, saved_sketch }
import ./viewing { point_to }

with test_tabs

test "what's refused changes nothing, adds no step to Undo, and says why" {
  set_time_limit(12m)
  tab = open_street("Quiet Night")
  click_with(tab, "Vent", 13)
  expect kit_left(tab) == "2 tiles, 1 vent" and refusal_in(tab) == ""

  before = saved_sketch(tab)
  own = "The street's own tiles and covers can't be changed."
  for (tool, tile, row, why) in [
    ("Vent", 3, 1, own),
    ("Vent", 24, 1, "That needs 4 tiles, and the kit has 2."),
    ("Lid", 3, 1, own),
    ("Dig", 15, 1, "That opening needs a lid, and there's none in the kit."),
    ("Fill", 6, 3, own),
  ] {
    click_with(tab, tool, tile, row: row)
    expect tab.is_visible(why) and saved_sketch(tab) == before
  }

  dig(tab, 5, 2, 7)
  expect kit_left(tab) == "0 tiles, 1 vent" and tab.is_visible("There are no tiles in the kit.")
  skipping = saved_sketch(tab)
  tab.click("Undo")
  expect kit_left(tab) == "2 tiles, 1 vent"
  dig(tab, 5, 2, 3)
  expect saved_sketch(tab) == skipping

  for _ in 0..2 { tab.click("Undo") }
  expect kit_left(tab) == "6 tiles, 2 vents" and tab.is_disabled("Undo")
}

test "in Conga Line, a scribble over all the ground stops at the kit, and a run of four wins" {
  set_time_limit(12m)
  tab = open_street("Conga Line")
  point_to(tab, 2.0, 2.0)
  tab.pointer_down()
  for row in 0..9 {
    for x in [142.0, 2.0] { point_to(tab, x, 2.0 + 4.0 * F64(row)) }
  }

  tab.pointer_up()
  expect kit_left(tab) == "0 tiles, 2 grates, 0 lids, 1 vent"
  tab.click("Undo")

  dig(tab, 3, 14, 29)
  click_with(tab, "Grate", 14)
  for tile in 17..=29 by 3 {
    for _ in 0..2 { click_with(tab, "Lid", tile) }
  }

  expect run_trial(tab) == "Won with 28 tiles. Best run: 4 in turn"
}
