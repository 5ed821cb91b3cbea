// What a fresh start or a reload resets, and what it leaves alone.
import test_tabs
import ./playing { dig, figures_in, is_paused, open_bare_street, tiles_dug }

with test_tabs

test "going to a street by Undo or Redo keeps a pause, and Start over or a pick ends it" {
  set_time_limit(12m)
  tab = open_bare_street()
  dig(tab, 4, 11, 16)
  tab.type("Street", "Chorus Line")
  tab.click("Pause")
  tab.click("Undo")
  expect figures_in(tab).air_sum == "192 in − 0 out = 192"
  expect tab.value("Street") == "bare" and is_paused(tab)
  tab.click("Redo")
  expect figures_in(tab).water_sum == "1,024 in − 0 out = 1,024"
  expect tab.value("Street") == "chorus" and is_paused(tab)

  tab.click("Start over")
  expect not is_paused(tab)
  tab.click("Pause")
  tab.type("Street", "Bare Street")
  expect not is_paused(tab) and tab.value("Weather") == "dry"
}

test "a reload keeps the street and its drawing, and nothing else" {
  set_time_limit(12m)
  tab = open_bare_street()
  dig(tab, 4, 11, 16)
  for control in ["Vent", "Sound", "Pause"] { tab.click(control) }
  tab.reload()
  expect tab.value("Street") == "bare" and tiles_dug(tab) == 6
  expect tab.value("Weather") == "bursts" and tab.attribute("Dig", "aria-pressed") == "true"
  expect tab.attribute("Sound", "aria-pressed") == "false"
  expect not is_paused(tab) and tab.is_disabled("Undo")
}
