import test_tabs { BrowserTab, css, wait }
import ./cloud { Cloud }
import ./easel { Easel, tiles_in }
import ./playing {
  click_with, dig, draw_the_row, is_paused, kit_left, open_street, run_trial, saved_sketch,
  verdict_in,
}
import ./viewing { point_to }

fn verdict_on(easel: Easel) -> Verdict {
  var (trial, world) = Trial.begin(easel.challenge(), easel.plan)
  while trial.seconds_left() > 0 { trial.step(edit world) }
  trial.verdict(world) else panic("the trial is over")
}

test "no challenge is won untouched" {
  set_time_limit(5m)
  reached = verdict_on(Easel(each(Challenge.all)))
  expect not reached.is_won and reached.tiles_used == 0
}

test "every challenge can be won, and Conga Line by a best run of exactly four" {
  set_time_limit(5m)
  (challenge, tiles, least, most) = each(
    (Challenge.quiet_night, 4, 0, 0),
    (Challenge.old_faithful, 13, 60, 75),
    (Challenge.hush_the_square, 19, 0, 0),
    (Challenge.hush_the_row, 20, 0, 0),
    (Challenge.conga_line, 28, 4, 4),
  )
  reached = verdict_on(Easel.solved(challenge))
  expect reached.is_won and reached.tiles_used == tiles and least <= reached.figure <= most
}

test "Conga Line isn't won when the fourth lid hops at the same moment as the third" {
  set_time_limit(5m)
  (row, clicks, tiles) = each((5, 2, 26), (2, 1, 11))
  var easel = Easel(:conga_line)
  easel.drag(:dig, (19, row), (24, row))
  easel.click(:grate, 19)
  for tile in 21..=24 {
    for _ in 0..clicks { easel.click(:lid, tile) }
  }

  reached = verdict_on(easel)
  expect (reached.is_won, reached.figure, reached.tiles_used) == (false, 3, tiles)
}

test "in Old Faithful, an 80 kg lid's height doesn't count" {
  set_time_limit(5m)
  var easel = Easel.solved(:old_faithful)
  for _ in 0..2 { easel.click(:lid, 23) }
  reached = verdict_on(easel)
  expect easel.plan.covers[22] == :lid(:medium) and reached.hops_by_column[22] > 0
  expect not reached.is_won and reached.figure == 0
}

test "a trial starts from nothing, lasts 25 seconds, and has just the street's first cloudburst" {
  set_time_limit(5m)
  easel = Easel.solved(each(Challenge.quiet_night, Challenge.old_faithful))
  var (trial, world) = Trial.begin(easel.challenge(), easel.plan)
  air = 32 * tiles_in(easel.plan)
  expect world.tally().water.entered == 0 and world.tally().air.entered == air

  scene = easel.challenge().scene
  var street_cloud = Cloud(scene.cloud_x, scene.burst_seconds), rain = 0
  for step in 0..25 * 60 {
    expect trial.verdict(world) is none and trial.seconds_left() == 25 - step / 60
    trial.step(edit world)
    if step < 20 * 60 { rain += street_cloud.step(:bursts).size }
    expect world.tally().water.entered == rain
  }

  expect trial.verdict(world) is not none and rain > 7000
  expect world.snapshot().storm == 0.0 and world.snapshot().cloud_x == F32(scene.cloud_x)
}

// All that's shown in the frame that brings the verdict.
fn last_frame_of_trial(tab: BrowserTab) -> List<Text> {
  while not tab.is_visible("1 s left") { wait(500ms) }
  while verdict_in(tab) == "" { wait(10ms) }
  tab.texts(css(".verdict, .labels li, .figures dd"))
}

test "a trial goes the same way whatever came before, and whatever is tried while it's on"
    with test_tabs {
  set_time_limit(20m)
  tab = open_street("Hush the Row")
  tab.click("Trial")
  first = last_frame_of_trial(tab)
  expect verdict_in(tab) == "Not yet. 49 hops"

  // This leaves a step for Undo and one for Redo.
  for tool in ["Dig", "Fill", "Dig"] { click_with(tab, tool, 1, row: 4) }
  tab.click("Undo")
  untouched = saved_sketch(tab)
  tab.type("Weather", "Deluge")
  wait(40s)
  point_to(tab, 20.0, -40.0)
  tab.pointer_down()
  point_to(tab, 143.0, -40.0)
  wait(1s)

  // It begins in a pause, with the cloud still held.
  tab.set_frame_rate(23)
  tab.press("p")
  tab.press("t")
  wait(3500ms)
  tab.pointer_up()
  tab.press("p")
  wait(10s)
  expect tab.is_visible("22 s left")
  tab.press("p")

  dig(tab, 4, 8, 12)
  point_to(tab, 20.0, -40.0)
  tab.pointer_down()
  point_to(tab, 100.0, -40.0)
  for key in ["ctrl+z", "ctrl+shift+z", "t"] {
    tab.press(key)
    expect saved_sketch(tab) == untouched and tab.is_visible("22 s left")
  }

  expect ["Undo", "Redo", "Weather"].all(control => tab.is_disabled(control))
  expect last_frame_of_trial(tab) == first
  expect ["Undo", "Redo", "Weather"].all(control => tab.is_enabled(control))
  expect tab.value("Weather") == "deluge"
}

test "Stop calls a trial off, and nothing wins afterward" with test_tabs {
  set_time_limit(20m)
  tab = open_street("Hush the Row")
  draw_the_row(tab)
  tab.click("Trial")
  wait(20s)
  tab.click("Stop")
  click_with(tab, "Dig", 1, row: 4)
  expect kit_left(tab) == "3 tiles, 0 vents"
  tab.click("Undo")

  tab.type("Weather", "Dry")
  wait(60s)
  expect verdict_in(tab) == "" and not tab.has_text(css("header"), "★")

  // It would have won.
  expect run_trial(tab) == "Won with 20 tiles. No hops"
    and tab.has_text(css("header"), "★ 20 tiles")
}

test "Start over and the picker call a trial off, and T does nothing on a free street"
    with test_tabs {
  set_time_limit(12m)
  tab = open_street("Old Faithful")
  for title in ["", "Conga Line", "Bare Street"] {
    // The picker that has the focus is disabled, and the keys still work.
    tab.press_in("Weather", "t")
    tab.press("p")
    expect tab.is_visible("25 s left") and is_paused(tab)
    if title == "" { tab.click("Start over") } else { tab.type("Street", title) }
    wait(26s)
    expect verdict_in(tab) == "" and tab.is_enabled("Weather")
  }

  tab.press("t")
  expect tab.is_enabled("Weather")
}
