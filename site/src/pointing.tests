// Whatever the mouse can do to the street, the keyboard can do too. A finger's wait is tested in
// pinching.tests.
import test_tabs { BrowserTab, css, wait }
import ./easel { middle_of }
import ./playing { figures_in, open_bare_street, put_finger, slide_finger, tiles_dug }
import ./tools { Tool }
import ./viewing { brightness, color, drag, is_canal, look_after, point_to }

with test_tabs

// The picture comes after Pause. The first key puts the cursor on the tile at (74, 14).
fn reach_picture(tab: BrowserTab) {
  tab.press_in("Pause", "tab")
  expect tab.is_focused(css("canvas"))
  tab.press("down")
}

fn press_each(tab: BrowserTab, keys: Str) {
  for key in keys.words() { tab.press(key) }
}

test "a tunnel is dug and the cloud is dragged with only the keyboard" {
  set_time_limit(12m)
  tab = open_bare_street()
  reach_picture(tab)
  tab.key_down("space")
  press_each(tab, "right right down")
  tab.key_up("space")
  press_each(tab, "right")
  expect figures_in(tab).air_sum == "128 in − 0 out = 128"

  // The sky is one step up from the street. The cursor shows where the cloud will go.
  press_each(tab, "up up up up up right right right right right right right right")
  look_after(tab, 100ms)
  expect brightness(color(tab, 118.0, -33.0)) > 500
  tab.key_down("enter")
  look_after(tab, 500ms)
  expect brightness(color(tab, 118.0, -43.0)) > brightness(color(tab, 72.0, -43.0)) + 80

  // A key that's let go somewhere else is never heard of.
  tab.focus("Pause")
  wait(2s)
  rain = tab.texts(css(".water dd"))[0].cut(' ').0
  wait(500ms)
  expect rain != "0" and tab.texts(css(".water dd"))[0].starts_with("{rain} in")
}

test "each tool does the same from the keyboard as under the mouse, as one step for Undo" {
  set_time_limit(12m)
  tab = open_bare_street()
  drag(tab, (62.0, 14.0), (74.0, 14.0))
  for tool in Tool.all {
    before = tab.stored(:local, "sketch")
    tab.press(tool.key)
    drag(tab, (74.0, 14.0), (78.0, 14.0))
    by_mouse = tab.stored(:local, "sketch")
    tab.click("Undo")
    expect tab.stored(:local, "sketch") == before and by_mouse != before

    reach_picture(tab)
    tab.key_down("space")
    tab.press("right")
    tab.key_up("space")
    expect tab.stored(:local, "sketch") == by_mouse
    tab.press("ctrl+z")
    expect tab.stored(:local, "sketch") == before
  }
}

test "plus zooms in on the cursor, the view follows it to the quay, and minus zooms out" {
  set_time_limit(12m)
  tab = open_bare_street()
  reach_picture(tab)

  // The canal is in both bottom corners until the view closes in.
  press_each(tab, "+ +")
  look_after(tab, 100ms)
  expect not is_canal(color(tab, -4.0, 39.0))
  tab.set_gpu_drawing(false)
  for _ in 0..25 { tab.press("left") }
  press_each(tab, "down down down")
  look_after(tab, 100ms)
  expect is_canal(color(tab, -4.0, 39.0)) and not is_canal(color(tab, 148.0, 39.0))
  tab.set_gpu_drawing(false)
  press_each(tab, "- - -")
  look_after(tab, 100ms)
  expect is_canal(color(tab, -4.0, 39.0)) and is_canal(color(tab, 148.0, 39.0))
}

test "a mouse that's nudged while a finger draws digs nothing" {
  set_time_limit(12m)
  tab = open_bare_street()
  put_finger(tab, middle_of(11, 4))
  slide_finger(tab, middle_of(16, 4))
  point_to(tab, 120.0, 30.0)
  tab.finger_up()
  expect tab.value("Street") == "bare" and tiles_dug(tab) == 6
}
