// Undo and Redo, as they're used on the page. Tiles and rows are counted from 1.
import json
import test_tabs { BrowserTab, css, open_tab }
import ./ground { Cover }
import ./playing {
  click_with, dig, figures_in, kit_left, open_bare_street, open_street, saved_sketch, tiles_dug,
}
import ./viewing { open_page, point_to }

with test_tabs

test "picks among untouched streets are no steps, and a new stroke leaves nothing to redo" {
  set_time_limit(12m)
  tab = open_page()
  tab.type("Weather", "Dry")
  for title in ["Chorus Line", "Quiet Night", "Bare Street"] { tab.type("Street", title) }
  expect tab.is_disabled("Undo")

  dig(tab, 4, 11, 16)
  dig(tab, 6, 11, 13)
  expect tiles_dug(tab) == 9
  tab.click("Undo")
  expect figures_in(tab).air_sum == "288 in − 96 out = 192" and tab.is_enabled("Redo")
  click_with(tab, "Dig", 20, row: 8)
  expect figures_in(tab).air_sum == "320 in − 96 out = 224" and tab.is_disabled("Redo")
}

test "Undo in the middle of a stroke ends it and takes it back, and Redo brings back just that" {
  set_time_limit(12m)
  tab = open_bare_street()
  point_to(tab, 42.0, 14.0)
  tab.pointer_down()
  point_to(tab, 62.0, 14.0)
  expect tiles_dug(tab) == 6
  tab.press("ctrl+z")
  point_to(tab, 78.0, 14.0)
  tab.pointer_up()
  expect figures_in(tab).air_sum == "192 in − 192 out = 0" and tab.is_disabled("Undo")
  tab.click("Redo")
  expect tiles_dug(tab) == 6
}

fn cover_of(tab: BrowserTab, tile: Int) -> Cover {
  json.parse(saved_sketch(tab)).at("plan").at("covers").item(tile - 1).decode<Cover>()
}

// It uses only keys, so it needs no Chromium, where its clicks would take six minutes.
test "Undo keeps the last 1,000 steps" {
  set_time_limit(12m)
  tab = open_tab("/")
  tab.type("Weather", "Dry")
  tab.type("Street", "Bare Street")
  tab.press("l")

  // The first key puts the cursor on tile 19.
  for _ in 0..10 { tab.press_in(css("canvas"), "left") }
  for _ in 0..1001 { tab.press("space") }
  expect cover_of(tab, 10) == :lid(:medium)
  for _ in 0..1000 {
    expect tab.is_enabled("Undo")
    tab.press("ctrl+z")
  }

  expect tab.is_disabled("Undo") and cover_of(tab, 10) == :lid(:light)
}

test "Start over can be undone" {
  set_time_limit(12m)
  tab = open_bare_street()
  dig(tab, 4, 11, 16)
  tab.click("Start over")
  expect tab.value("Street") == "bare" and tiles_dug(tab) == 0 and not tab.is_disabled("Undo")
  tab.click("Undo")
  expect tab.value("Street") == "bare" and tiles_dug(tab) == 6
  tab.click("Redo")
  expect tab.value("Street") == "bare" and tiles_dug(tab) == 0 and tab.is_disabled("Redo")
}

test "after Start over and a look at another street, Undo goes back first, and then redraws" {
  set_time_limit(12m)
  tab = open_bare_street()
  dig(tab, 4, 11, 16)
  tab.click("Start over")
  tab.type("Street", "Geyser Square")
  for tiles in [0, 6] {
    tab.click("Undo")
    expect tab.value("Street") == "bare" and tiles_dug(tab) == tiles
  }

  tab.click("Redo")
  expect tab.value("Street") == "bare" and tiles_dug(tab) == 0
  tab.click("Redo")
  expect tab.value("Street") == "geysers" and tab.is_disabled("Redo")
}

test "Undo and Redo bring each drawing back under its own rules" {
  set_time_limit(12m)
  tab = open_street("Sleepless Street")
  dig(tab, 2, 5, 30)
  tab.type("Street", "Quiet Night")
  expect kit_left(tab) == "6 tiles, 2 vents"
  tab.click("Undo")
  expect tab.value("Street") == "sleepless" and tab.count(css(".challenge")) == 0
  tab.click("Redo")
  expect tab.value("Street") == "quiet_night" and kit_left(tab) == "6 tiles, 2 vents"
}

type Slip = start_over | pick_street | arrow_in_picker | undo_key

fn Slip.make(self, tab: BrowserTab) {
  match self {
    :start_over => tab.click("Start over")
    :pick_street => tab.type("Street", "Geyser Square")
    :arrow_in_picker => tab.press_in("Street", "up")
    :undo_key => tab.press("ctrl+z")
  }
}

// A tab is slow to open, so the pairs share one, and each has a tunnel of its own length.
test "whatever two slips follow a drawing, Undo or Redo brings it back" {
  set_time_limit(12m)
  tab = open_bare_street()
  for pair in 0..Slip.all.size * Slip.all.size {
    tab.click("Start over")
    dig(tab, 4, 11, 11 + pair)
    Slip.all[pair / Slip.all.size].make(tab)
    Slip.all[pair % Slip.all.size].make(tab)
    for key in List.filled(2, Text("ctrl+z")) + List.filled(5, Text("ctrl+shift+z")) {
      if tab.value("Street") == "bare" and tiles_dug(tab) == pair + 1 { break }
      tab.press(key)
    }

    expect tab.value("Street") == "bare" and tiles_dug(tab) == pair + 1
  }
}
