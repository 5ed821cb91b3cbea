// A pinch changes only the view. Tiles and rows are counted from 1.
import test_tabs { BrowserTab, css, wait }
import ./drawing { middle_of }
import ./playing { click_with, kit_left, open_challenge }
import ./specks { Point }
import ./viewing { color, figure, is_soil, look_after, open_bare_street, open_street, pixel_of }

with test_tabs

// Three tiles above tile 16.
const on_the_houses = middle_of(16, -2)

fn put_finger(tab: BrowserTab, at: Point) {
  (left, top) = pixel_of(tab, at.x, at.y)
  tab.finger_down(css("canvas"), left, top)
}

fn pinch(tab: BrowserTab, at: Point) {
  (left, top) = pixel_of(tab, at.x, at.y)
  put_finger(tab, at)
  wait(50ms)
  tab.finger_down(css("canvas"), left + 20.0, top, finger: 2)
  tab.finger_move(css("canvas"), left - 20.0, top)
  tab.finger_move(css("canvas"), left + 40.0, top, finger: 2)
  tab.finger_up()
  tab.finger_up(finger: 2)
}

fn sums(tab: BrowserTab) -> List<Text> {
  wait(100ms)
  tab.texts(css(".water dd, .air dd"))
}

test "a pinch on the houses zooms, and leaves the Chorus Line to dance" {
  set_time_limit(12m)
  tab = open_street()
  tab.type("Street", "Chorus Line")
  pinch(tab, on_the_houses)
  look_after(tab, 20s)
  expect figure(tab, "hops") == [10] and figure(tab, "turns")[1] == 5

  // Where the canal was, there's now earth.
  expect is_soil(color(tab, -4.0, 39.0))
}

test "a pinch on the houses brings no rain, but a finger that's held there does" {
  set_time_limit(12m)
  tab = open_bare_street()
  pinch(tab, on_the_houses)
  wait(1s)
  expect figure(tab, "water")[0] == 0
  put_finger(tab, on_the_houses)
  wait(1s)
  expect figure(tab, "water")[0] > 300
}

test "a pinch with Fill takes no water, and a quick tap still fills, as one step for Undo" {
  set_time_limit(12m)
  tab = open_bare_street()
  tab.type("Street", "Chorus Line")
  for control in ["Fill", "Pause"] { tab.click(control) }
  pinch(tab, middle_of(13, 6))
  expect sums(tab) == ["1,024 in − 0 out = 1,024", "2,112 in − 0 out = 2,112"]
  expect tab.is_disabled("Undo")

  // This zooms all the way out again.
  tab.scroll_by(css("canvas"), 0.0, 5000.0)
  put_finger(tab, middle_of(13, 6))
  tab.finger_up()
  expect sums(tab) == ["1,024 in − 64 out = 960", "2,112 in − 0 out = 2,112"]
  tab.click("Undo")
  expect sums(tab)[1] == "2,144 in − 0 out = 2,144" and tab.is_disabled("Undo")
}

test "a pinch in an older tab leaves another tab's drawing saved" {
  set_time_limit(12m)
  (older, newer) = (open_challenge("Quiet Night"), open_challenge("Quiet Night"))
  for tile in [12, 25] { click_with(newer, "Vent", tile) }
  newer.close()
  pinch(older, middle_of(26, 4))
  older.reload()
  expect kit_left(older) == "2 tiles, 0 vents"
}
