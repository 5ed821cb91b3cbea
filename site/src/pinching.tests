// A pinch changes only the view. Tiles and rows are counted from 1.
import random { Rng }
import test_tabs { BrowserTab, css, wait }
import ./easel { middle_of }
import ./playing {
  all_that_is_saved, click_with, figures_in, kit_left, open_bare_street, open_street, pinch,
  put_finger, refusal_in, slide_finger, tiles_dug,
}
import ./scenes { Scene }
import ./specks { point }
import ./tools { Tool }
import ./viewing { brightness, color, figure, look_after, open_page, pixel_of, point_to }
import ./world { World }

with test_tabs

// Three tiles above tile 16.
const on_the_houses = middle_of(16, -2)

test "a pinch on the houses zooms, and leaves the Chorus Line to dance" {
  set_time_limit(12m)
  tab = open_street("Chorus Line")
  pinch(tab, on_the_houses)
  look_after(tab, 20s)
  expect figure(tab, "hops") == [10] and figure(tab, "turns")[1] == 5

  // Where the green canal was, there's now brown earth.
  corner = color(tab, -4.0, 39.0)
  expect corner.r > corner.g > corner.b
}

test "a pinch on the houses brings no rain, but a finger that's held there does" {
  set_time_limit(12m)
  tab = open_bare_street()
  pinch(tab, on_the_houses)
  wait(1s)
  expect figure(tab, "water")[0] == 0
  put_finger(tab, on_the_houses)
  wait(1s)
  expect figure(tab, "water")[0] > 300
}

test "a pinch with Fill takes no water, and a quick tap still fills, as one step for Undo" {
  set_time_limit(12m)
  tab = open_bare_street()
  tab.type("Street", "Chorus Line")
  for control in ["Fill", "Pause"] { tab.click(control) }
  pinch(tab, middle_of(13, 6))
  pinched = figures_in(tab)
  expect pinched.water_sum == "1,024 in − 0 out = 1,024"
  expect pinched.air_sum == "2,112 in − 0 out = 2,112"
  expect tab.is_disabled("Undo")

  // The tile has followed the first finger, to where tile 12 was.
  put_finger(tab, middle_of(12, 6))
  tab.finger_up()
  tapped = figures_in(tab)
  expect tapped.water_sum == "1,024 in − 64 out = 960" and tapped.air_sum == pinched.air_sum
  tab.click("Undo")
  expect figures_in(tab).air_sum == "2,144 in − 0 out = 2,144" and tab.is_disabled("Undo")
}

test "a pinch in an older tab leaves another tab's drawing saved" {
  set_time_limit(12m)
  (older, newer) = (open_street("Quiet Night"), open_street("Quiet Night"))
  for tile in [12, 25] { click_with(newer, "Vent", tile) }
  newer.close()
  pinch(older, middle_of(26, 4))
  older.reload()
  expect kit_left(older) == "2 tiles, 0 vents"
}

fn has_cloud_at(tab: BrowserTab, x: F64) -> Bool {
  look_after(tab, 1s)
  tab.set_gpu_drawing(false)
  brightness(color(tab, x, -43.0)) > brightness(color(tab, 144.0 - x, -43.0)) + 40
}

test "a tap in the sky sends the cloud there, unless the world is paused" {
  set_time_limit(12m)
  tab = open_bare_street()
  put_finger(tab, middle_of(5, -2))
  tab.finger_up()
  expect has_cloud_at(tab, 18.0)

  tab.click("Pause")
  put_finger(tab, middle_of(32, -2))
  tab.finger_up()
  tab.click("Pause")
  expect has_cloud_at(tab, 18.0)
}

test "a finger digs once it lifts, has waited or has gone two tiles, and the mouse digs at once" {
  set_time_limit(12m)
  tab = open_bare_street()

  // This stroke turns a corner while the finger is still waiting.
  put_finger(tab, middle_of(5, 4))
  for to in [middle_of(5, 5), middle_of(6, 5)] { slide_finger(tab, to) }
  expect tiles_dug(tab) == 0
  tab.finger_up()
  expect tiles_dug(tab) == 3
  click_with(tab, "Fill", 5, row: 5)
  expect tiles_dug(tab) == 2
  tab.click("Dig")

  put_finger(tab, middle_of(10, 4))
  slide_finger(tab, point(47.0, 14.0))
  expect tiles_dug(tab) == 5
  tab.finger_up()

  // A second finger that's too late takes nothing back.
  put_finger(tab, middle_of(20, 4))
  wait(250ms)
  expect tiles_dug(tab) == 6
  tab.finger_down(css("canvas"), 600.0, 400.0, finger: 2)
  for finger in [1, 2] { tab.finger_up(finger: finger) }
  expect tiles_dug(tab) == 6
  tab.click("Undo")
  expect tiles_dug(tab) == 5

  point_to(tab, 100.0, 14.0)
  tab.pointer_down()
  expect tiles_dug(tab) == 6
}

type Interruption = call | pick | trial

test "a finger that's still waiting does nothing after a call, a pick or the start of a trial" {
  set_time_limit(12m)
  tab = open_street("Old Faithful")
  for interruption in Interruption.all {
    put_finger(tab, middle_of(10, 4))
    match interruption {
      :call => tab.cancel_touch()
      :pick => tab.type("Street", "Conga Line")
      :trial => tab.press("t")
    }

    wait(300ms)
    if interruption != :call { tab.finger_up() }
    expect tiles_dug(tab) == 0
  }
}

// The first finger may tremble, the second comes up to 240 ms later, and the one that's let go last
// may wander off alone.
fn pinch_anyhow(tab: BrowserTab, edit rng: Rng) {
  (canvas, (left, top)) =
    (css("canvas"), pixel_of(tab, 144.0 * rng.float(), 75.0 * rng.float() - 40.0))
  tab.finger_down(canvas, left, top)
  if rng.below(2) == 0 { tab.finger_move(canvas, left + 3.0, top - 3.0) }
  wait([0ms, 50ms, 100ms, 240ms][rng.below(4)])
  tab.finger_down(canvas, left + 30.0, top, finger: 2)
  wait(300ms * rng.below(2))
  tab.finger_move(canvas, left + 20.0 + 20.0 * rng.float(), top, finger: 2)
  if rng.below(4) == 0 { return tab.cancel_touch() }

  first = 1 + rng.below(2)
  tab.finger_up(finger: first)
  wait(300ms * rng.below(2))
  tab.finger_move(canvas, 400.0, 300.0, finger: 3 - first)
  tab.finger_up(finger: 3 - first)
}

test "wherever it starts and whatever the tool, a pinch leaves the world and what's saved alone" {
  set_time_limit(12m)
  (title, scene) = each(("Chorus Line", Scene.chorus), ("Quiet Night", Scene.sleepless))
  tab = open_page()
  tab.type("Weather", "Deluge")
  tab.type("Street", title)
  newer = open_street(title)
  click_with(newer, "Vent", 12)
  newer.close()

  saved = all_that_is_saved(tab)
  var rng = random.new(u32(Int(scene)))
  for turn in 0..15 {
    tab.press(Tool.all[turn % Tool.all.size].key)
    pinch_anyhow(tab, edit rng)
    expect all_that_is_saved(tab) == saved and tab.is_disabled("Undo")
  }

  // The flow is chaotic, so the least touch would set it apart from a world that's left alone.
  wait(2s)
  var twin = World(scene, :deluge)
  rain = figure(tab, "water")[0]
  while twin.tally().water.entered < rain { twin.step(:deluge, none) }
  for (name, count) in [("water", twin.tally().water), ("air", twin.tally().air)] {
    expect figure(tab, name) == [count.entered, count.left, count.here]
  }
}

test "a second finger that brushes the screen doesn't wipe out a long stroke" {
  set_time_limit(12m)
  tab = open_bare_street()
  put_finger(tab, middle_of(11, 4))
  slide_finger(tab, middle_of(16, 4))
  tab.finger_down(css("canvas"), 600.0, 400.0, finger: 2)
  tab.finger_up(finger: 2)
  tab.finger_up()
  expect tab.value("Street") == "bare" and tiles_dug(tab) == 6
}

test "the first finger of a pinch isn't told that it was refused" {
  set_time_limit(12m)
  tab = open_street("Quiet Night")
  pinch(tab, middle_of(15, 1))
  expect refusal_in(tab) == ""
}
