// Undo and Redo, as they're used on the page. Tiles and rows are counted from 1.
import json
import test_tabs { BrowserTab, css, open_tab }
import ./ground { Cover }
import ./playing { click_with, dig, figures_in, open_bare_street, saved_sketch, tiles_dug }
import ./viewing { open_page, point_to }

with test_tabs

test "picks among untouched streets are no steps, and a new stroke leaves nothing to redo" {
  set_time_limit(12m)
  tab = open_page()
  tab.type("Weather", "Dry")
  for title in ["Chorus Line", "Quiet Night", "Bare Street"] { tab.type("Street", title) }
  expect tab.is_disabled("Undo")

  dig(tab, 4, 11, 16)
  dig(tab, 6, 11, 13)
  expect tiles_dug(tab) == 9
  tab.click("Undo")
  expect figures_in(tab).air_sum == "288 in − 96 out = 192" and tab.is_enabled("Redo")
  click_with(tab, "Dig", 20, row: 8)
  expect figures_in(tab).air_sum == "320 in − 96 out = 224" and tab.is_disabled("Redo")
}

test "Undo in the middle of a stroke ends it and takes it back, and Redo brings back just that" {
  set_time_limit(12m)
  tab = open_bare_street()
  point_to(tab, 42.0, 14.0)
  tab.pointer_down()
  point_to(tab, 62.0, 14.0)
  expect tiles_dug(tab) == 6
  tab.press("ctrl+z")
  point_to(tab, 78.0, 14.0)
  tab.pointer_up()
  expect figures_in(tab).air_sum == "192 in − 192 out = 0" and tab.is_disabled("Undo")
  tab.click("Redo")
  expect tiles_dug(tab) == 6
}

fn cover_of(tab: BrowserTab, tile: Int) -> Cover {
  json.parse(saved_sketch(tab)).at("plan").at("covers").item(tile - 1).decode<Cover>()
}

// It uses only keys, so it needs no Chromium, where its clicks would take six minutes.
test "Undo keeps the last 1,000 steps" {
  set_time_limit(12m)
  tab = open_tab("/")
  tab.type("Weather", "Dry")
  tab.type("Street", "Bare Street")
  tab.press("l")

  // The first key puts the cursor on tile 19.
  for _ in 0..10 { tab.press_in(css("canvas"), "left") }
  for _ in 0..1001 { tab.press("space") }
  expect cover_of(tab, 10) == :lid(:medium)
  for _ in 0..1000 {
    expect tab.is_enabled("Undo")
    tab.press("ctrl+z")
  }

  expect tab.is_disabled("Undo") and cover_of(tab, 10) == :lid(:light)
}
