// The challenges, as they're played on the page. Tiles and rows are counted from 1.
import test_tabs { css, open_tab }
import ./playing { click_with, dig, kit_left, open_challenge, saved_sketch }
import ./viewing { pixel_of }

with test_tabs

test "the picker has the challenges in a group, and each shows its goal and its kit" {
  tab = open_tab("/")
  titles: List<Text> = [
    "Quiet Night", "Old Faithful", "Hush the Square", "Hush the Row", "Conga Line",
  ]
  expect tab.texts(css("optgroup[label=Challenges] option")) == titles
  shown = titles.map(title => {
    tab.type("Street", title)
    tab.texts(css(".terms dd")).join(": ")
  })

  expect shown == [
    "No hops: 6 tiles, 2 vents",
    "Throw a 130 kg lid 6 tiles high: 15 tiles, 1 grate, 1 lid",
    "No hops: 24 tiles, 2 vents",
    "No hops: 24 tiles, 1 vent",
    "Four in turn: 50 tiles, 2 grates, 5 lids, 1 vent",
  ]

  tab.type("Street", "Bare Street")
  expect tab.count(css(".challenge")) == 0
}

test "what's refused changes nothing, adds no step to Undo, and says why" {
  set_time_limit(12m)
  tab = open_challenge("Quiet Night")
  click_with(tab, "Vent", 13)
  expect kit_left(tab) == "2 tiles, 1 vent" and tab.count(css(".toast")) == 0

  before = saved_sketch(tab)
  own = "The street's own tiles and covers can't be changed."
  for (tool, tile, row, why) in [
    ("Vent", 3, 1, own),
    ("Vent", 24, 1, "That needs 4 tiles, and the kit has 2."),
    ("Lid", 3, 1, own),
    ("Dig", 15, 1, "That opening needs a lid, and there's none in the kit."),
    ("Fill", 6, 3, own),
  ] {
    click_with(tab, tool, tile, row: row)
    expect tab.is_visible(why) and saved_sketch(tab) == before
  }

  dig(tab, 5, 2, 7)
  expect kit_left(tab) == "0 tiles, 1 vent" and tab.is_visible("There are no tiles in the kit.")
  skipping = saved_sketch(tab)
  tab.click("Undo")
  expect kit_left(tab) == "2 tiles, 1 vent"
  dig(tab, 5, 2, 3)
  expect saved_sketch(tab) == skipping

  for _ in 0..2 { tab.click("Undo") }
  expect kit_left(tab) == "6 tiles, 2 vents" and tab.is_disabled("Undo")
}

test "the first finger of a pinch isn't told that it was refused" {
  set_time_limit(12m)
  tab = open_challenge("Quiet Night")
  (x, y) = pixel_of(tab, 58.0, 2.0)
  tab.finger_down(css("canvas"), x, y)
  tab.finger_down(css("canvas"), x + 40.0, y, finger: 2)
  tab.finger_up()
  tab.finger_up(finger: 2)
  expect tab.count(css(".toast")) == 0
}

test "Undo and Redo bring each drawing back under its own rules" {
  set_time_limit(12m)
  tab = open_challenge("Sleepless Street")
  dig(tab, 2, 5, 30)
  tab.type("Street", "Quiet Night")
  expect kit_left(tab) == "6 tiles, 2 vents"
  tab.click("Undo")
  expect tab.value("Street") == "sleepless" and tab.count(css(".challenge")) == 0
  tab.click("Redo")
  expect tab.value("Street") == "quiet_night" and kit_left(tab) == "6 tiles, 2 vents"
}
