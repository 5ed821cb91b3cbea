// How long a verdict and a refusal stand. Tiles and rows are counted from 1.
import test_tabs { css, wait }
import ./easel { middle_of }
import ./playing {
  click_with, dig, kit_left, open_street, pinch, refusal_in, run_trial, saved_sketch, verdict_in,
}
import ./viewing { point_to }

with test_tabs

test "Old Faithful is won only by a 130 kg lid, and a verdict stays until the drawing changes" {
  set_time_limit(12m)
  tab = open_street("Old Faithful")
  dig(tab, 5, 19, 23)
  click_with(tab, "Grate", 19)
  for _ in 0..2 { click_with(tab, "Lid", 23) }
  not_yet = "Not yet. Highest 130 kg lid: 0.0 tiles"
  expect run_trial(tab) == not_yet

  // Neither a refusal nor a pinch changes the drawing.
  click_with(tab, "Vent", 5)
  tab.click("Dig")
  pinch(tab, middle_of(6, 6), spread: 0.0)
  tab.type("Weather", "Dry")
  wait(1s)
  expect verdict_in(tab) == not_yet

  click_with(tab, "Lid", 23)
  expect verdict_in(tab) == ""
  tab.click("Undo")
  expect verdict_in(tab) == ""
  tab.click("Redo")
  expect run_trial(tab) == "Won with 13 tiles. Highest 130 kg lid: 6.8 tiles"
  tab.press("t")
  expect verdict_in(tab) == "" and tab.is_visible("25 s left")
}

test "a verdict outlasts a Start over that changes nothing, but not a visit to another street" {
  set_time_limit(12m)
  tab = open_street("Quiet Night")
  expect run_trial(tab) == "Not yet. 53 hops"
  tab.click("Start over")
  wait(100ms)
  expect verdict_in(tab) == "Not yet. 53 hops" and tab.count(css(".labels li")) == 6
  expect tab.is_disabled("Undo")
  for title in ["Old Faithful", "Quiet Night"] { tab.type("Street", title) }
  expect verdict_in(tab) == "" and tab.count(css(".labels li")) == 0
}

type Change = redo | stroke | start_over | pick

test "a refusal goes as soon as the drawing changes, and doesn't come back with it" {
  set_time_limit(12m)
  tab = open_street("Quiet Night")
  tab.click("Pause")
  click_with(tab, "Vent", 13)
  dig(tab, 5, 2, 7)
  expect refusal_in(tab) == "There are no tiles in the kit."
  tab.click("Undo")
  expect refusal_in(tab) == "" and kit_left(tab) == "2 tiles, 1 vent"
  tab.click("Redo")
  expect refusal_in(tab) == ""
  tab.click("Undo")

  for change in Change.all {
    click_with(tab, "Fill", 6, row: 3)
    drawn = saved_sketch(tab)
    expect refusal_in(tab) == "The street's own tiles and covers can't be changed."
    match change {
      :redo => tab.click("Redo")
      :stroke => {
        point_to(tab, 50.0, 2.0)
        tab.pointer_down()
      }
      :start_over => tab.click("Start over")
      :pick => tab.type("Street", "Hush the Row")
    }

    expect refusal_in(tab) == ""
    if change == :stroke { tab.pointer_up() }
    tab.click("Undo")
    expect saved_sketch(tab) == drawn and refusal_in(tab) == ""
  }
}

test "a refusal that's left alone stays for five seconds from the last time it was given" {
  set_time_limit(12m)
  tab = open_street("Quiet Night")
  tab.click("Pause")
  for _ in 0..2 {
    click_with(tab, "Fill", 6, row: 3)
    tab.click("Pump out")
    wait(4900ms)
    expect refusal_in(tab) != ""
  }

  wait(200ms)
  expect refusal_in(tab) == ""
}
