// Nothing that the player has drawn should be lost.
import test_tabs { BrowserTab, css }
import ./easel { middle_of }
import ./playing {
  dig, figures_in, is_paused, open_bare_street, put_finger, slide_finger, tiles_dug,
}
import ./viewing { point_to }

with test_tabs

test "Start over can be undone" {
  set_time_limit(12m)
  tab = open_bare_street()
  dig(tab, 4, 11, 16)
  tab.click("Start over")
  expect tab.value("Street") == "bare" and tiles_dug(tab) == 0 and not tab.is_disabled("Undo")
  tab.click("Undo")
  expect tab.value("Street") == "bare" and tiles_dug(tab) == 6
  tab.click("Redo")
  expect tab.value("Street") == "bare" and tiles_dug(tab) == 0 and tab.is_disabled("Redo")
}

test "after Start over and a look at another street, Undo goes back first, and then redraws" {
  set_time_limit(12m)
  tab = open_bare_street()
  dig(tab, 4, 11, 16)
  tab.click("Start over")
  tab.type("Street", "Geyser Square")
  for tiles in [0, 6] {
    tab.click("Undo")
    expect tab.value("Street") == "bare" and tiles_dug(tab) == tiles
  }

  tab.click("Redo")
  expect tab.value("Street") == "bare" and tiles_dug(tab) == 0
  tab.click("Redo")
  expect tab.value("Street") == "geysers" and tab.is_disabled("Redo")
}

// Draws a tunnel of six tiles, and leaves the finger down at its end.
fn draw_with_finger(tab: BrowserTab) {
  put_finger(tab, middle_of(11, 4))
  slide_finger(tab, middle_of(16, 4))
}

test "a second finger that brushes the screen doesn't wipe out a long stroke" {
  set_time_limit(12m)
  tab = open_bare_street()
  draw_with_finger(tab)
  tab.finger_down(css("canvas"), 600.0, 400.0, finger: 2)
  tab.finger_up(finger: 2)
  tab.finger_up()
  expect tab.value("Street") == "bare" and tiles_dug(tab) == 6
}

test "a mouse that's nudged while a finger draws digs nothing" {
  set_time_limit(12m)
  tab = open_bare_street()
  draw_with_finger(tab)
  point_to(tab, 120.0, 30.0)
  tab.finger_up()
  expect tab.value("Street") == "bare" and tiles_dug(tab) == 6
}

type Slip = start_over | pick_street | arrow_in_picker | undo_key

fn Slip.make(self, tab: BrowserTab) {
  match self {
    :start_over => tab.click("Start over")
    :pick_street => tab.type("Street", "Geyser Square")
    :arrow_in_picker => tab.press_in("Street", "up")
    :undo_key => tab.press("ctrl+z")
  }
}

// A tab is slow to open, so the pairs share one, and each has a tunnel of its own length.
test "whatever two slips follow a drawing, Undo or Redo brings it back" {
  set_time_limit(12m)
  tab = open_bare_street()
  for pair in 0..Slip.all.size * Slip.all.size {
    tab.click("Start over")
    dig(tab, 4, 11, 11 + pair)
    Slip.all[pair / Slip.all.size].make(tab)
    Slip.all[pair % Slip.all.size].make(tab)
    for key in List.filled(2, Text("ctrl+z")) + List.filled(5, Text("ctrl+shift+z")) {
      if tab.value("Street") == "bare" and tiles_dug(tab) == pair + 1 { break }
      tab.press(key)
    }

    expect tab.value("Street") == "bare" and tiles_dug(tab) == pair + 1
  }
}

test "going to a street by Undo or Redo keeps a pause, and Start over or a pick ends it" {
  set_time_limit(12m)
  tab = open_bare_street()
  dig(tab, 4, 11, 16)
  tab.type("Street", "Chorus Line")
  tab.click("Pause")
  tab.click("Undo")
  expect figures_in(tab).air_sum == "192 in − 0 out = 192"
  expect tab.value("Street") == "bare" and is_paused(tab)
  tab.click("Redo")
  expect figures_in(tab).water_sum == "1,024 in − 0 out = 1,024"
  expect tab.value("Street") == "chorus" and is_paused(tab)

  tab.click("Start over")
  expect not is_paused(tab)
  tab.click("Pause")
  tab.type("Street", "Bare Street")
  expect not is_paused(tab) and tab.value("Weather") == "dry"
}

test "a reload keeps the street and its drawing, and nothing else" {
  set_time_limit(12m)
  tab = open_bare_street()
  dig(tab, 4, 11, 16)
  for control in ["Vent", "Sound", "Pause"] { tab.click(control) }
  tab.reload()
  expect tab.value("Street") == "bare" and tiles_dug(tab) == 6
  expect tab.value("Weather") == "bursts" and tab.attribute("Dig", "aria-pressed") == "true"
  expect tab.attribute("Sound", "aria-pressed") == "false"
  expect not is_paused(tab) and tab.is_disabled("Undo")
}
