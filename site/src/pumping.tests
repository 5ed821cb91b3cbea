// Pumping out, first in the world itself, and then as it's used on the page. Tiles and rows are
// counted from 1.
import random { Rng }
import test_tabs { BrowserTab, TestColor, css, wait }
import ./audit
import ./cloud { Cloud }
import ./drains { Drains }
import ./ground { Cover }
import ./playing {
  Figures, click_with, dig, draw_the_row, figures_in, is_paused, kit_left, open_bare_street,
  open_street, run_trial, saved_sketch, verdict_in,
}
import ./random_play
import ./scenes { Scene }
import ./snapshot { Fitting }
import ./space
import ./specks { point }
import ./storms { let_pass, middle, set_cover, with_drain }
import ./viewing {
  colors, figure, glow_in_shaft, greenness, is_amber, is_water, look_after, open_page, point_to,
}
import ./world { World, drains_of, ducks_of, expect_true_marks, rebuild_and_check, step_and_check }

// The page draws the result as it is if the world is paused.
fn pump_and_check(edit world: World) {
  (before, seen, score) = (copy drains_of(world), world.snapshot(), world.score())
  world.pump_out()
  audit.audit_pumping(before, drains_of(world))
  expect_true_marks(world)

  now = world.snapshot()
  expect now.glows.all(glow => glow.haze == 1.0 and glow.squeeze == 0.0)
  expect now.fittings == seen.fittings.map(fitting => Fitting { ..fitting, load: 0.0 })
  expect now.ducks.map(duck => duck.at) == seen.ducks.map(duck => duck.at)
  expect (now.cloud_x, now.storm, world.score()) == (seen.cloud_x, seen.storm, score)
}

test "pumping in a deluge leaves the rain and a flying lid where they are, and the dance goes on" {
  set_time_limit(5m)
  var world = World(:cloudburst, :deluge)
  let_pass(edit world, :deluge, 8 * 60)
  while drains_of(world).mouths.all(mouth => mouth.lift() < 1.0) { world.step(:deluge, none) }
  hops = world.tally().hops
  pump_and_check(edit world)
  expect world.tally().air.here == 2560 and world.tally().water.here > 500

  while drains_of(world).mouths.any(mouth => mouth.lift() > 0.0) {
    before = copy drains_of(world).mouths
    step_and_check(edit world, weather: :deluge)
    for column, mouth in drains_of(world).mouths { expect mouth.lift() <= before[column].lift() }
  }

  expect world.tally().hops == hops
  for _ in 0..15 * 60 { step_and_check(edit world, weather: :deluge) }
  expect world.tally().hops > hops + 10
}

test "the rules hold when a player pumps again and again in a storm, and digs in between" {
  set_time_limit(10m)
  var rng = random.new(each(0..6)), world = World(:bare, :dry)
  var plan = random_play.any_plan(edit rng, needs_outfall: rng.below(2) == 0)
  for _ in 0..4 {
    rebuild_and_check(edit world, plan)
    for _ in 0..rng.below(3) { pump_and_check(edit world) }
    hand_x = random_play.any_cloud_x(edit rng, plan)
    for _ in 0..rng.below(4 * 60) { step_and_check(edit world, hand_x, weather: :dry) }
    pump_and_check(edit world)
    step_and_check(edit world, hand_x, weather: :dry)
    random_play.meddle(edit rng, edit plan)
  }
}

test "the ducks in a pumped drain drop straight to its floor, however fast they were going" {
  set_time_limit(5m)
  scene = each(Scene.cloudburst, Scene.sleepless, Scene.geysers)
  var world = World(scene, :deluge)
  let_pass(edit world, :deluge, each(5, 9) * 60)
  pump_and_check(edit world)
  (plan, ducks) = (scene.plan(), ducks_of(world).all)
  expect ducks.any(duck => space.region_at(plan, duck.at) == :drain)

  // With none of the street's water, nothing sweeps them on again.
  var dry = Drains(plan), stranded = ducks_of(world)
  for _ in 0..3 * 60 {
    dry.step()
    stranded.step(dry, Cloud(0.0))
  }

  for duck in ducks.filter(duck => space.region_at(plan, duck.at) == :drain) {
    expect stranded.all.any(
      settled => (settled.at.x - duck.at.x).abs() <= 1.3
        and settled.velocity == point(0.0, 0.0)
        and space.region_at(plan, settled.at + point(0.0, 0.5)) == :earth
    )
  }
}

// No lid may rise at all, and those that are up have to come down.
fn pump_and_expect_rest(edit world: World, seconds: Int) {
  expect drains_of(world).water.all.all(speck => speck.at.y >= 0.0)
  pump_and_check(edit world)
  for _ in 0..seconds * 60 {
    lifts = drains_of(world).mouths.map(mouth => mouth.lift())
    world.step(:dry, none)
    for column, mouth in drains_of(world).mouths { expect mouth.lift() <= lifts[column] }
  }

  expect drains_of(world).mouths.all(mouth => mouth.lift() == 0.0)
}

// A drain whose lowest rows are flooded, under light lids, which are the easiest to lift. It may be
// sealed, and if it has an outfall it's soon gushing.
fn any_flooded_drain(edit rng: Rng) -> World {
  var plan = random_play.any_plan(edit rng, needs_outfall: rng.below(2) == 0)
  has_only_lids = rng.below(2) == 0
  for edit cover in plan.covers {
    if cover is :lid(_) or (has_only_lids and cover != :paving) { cover = :lid(:light) }
  }

  var world = World.before_rain(:bare, plan)
  level = rng.below(5)
  for tile in ground.all_tiles() {
    if plan.is_dug(tile) and tile.row >= level { drains_of(edit world).flood(tile) }
  }

  world
}

test "on a dry street, pumping lifts no lid, however the water was moving" {
  set_time_limit(20m)
  var rng = random.new(each(0..24)), world = any_flooded_drain(edit rng)
  let_pass(edit world, :dry, 1 + rng.below(120))
  while drains_of(world).water.all.any(speck => speck.at.y < 0.0) { world.step(:dry, none) }
  pump_and_expect_rest(edit world, 20)
}

test "no lid of a ready-made street hops in the minute after it's pumped" {
  set_time_limit(20m)
  var world = World(each(Scene.cloudburst, Scene.chorus, Scene.sleepless, Scene.geysers), :bursts)
  let_pass(edit world, :bursts, 14 * 60)
  let_pass(edit world, :dry, 60 * 60)
  pump_and_expect_rest(edit world, 60)
}

test "a full drain's lids stay on their seats once it's pumped, whether it's sealed or not" {
  set_time_limit(10m)
  var world = with_drain(5, 19, 23, [(19, :grate), (23, :lid(:heavy))])
  let_pass(edit world, :deluge, 10 * 60)
  let_pass(edit world, :dry, 60 * 60)
  set_cover(edit world, middle, each(Cover.grate, Cover.lid(:light)))
  pump_and_expect_rest(edit world, 60)
}

fn hops(tab: BrowserTab) -> Int { figure(tab, "hops")[0] }

// It has 13 tiles, with a grate on tile 19 and a heavy lid on tile 23.
fn open_full_drain() -> BrowserTab {
  tab = open_bare_street()
  dig(tab, 5, 19, 23)
  click_with(tab, "Grate", 19)
  for _ in 0..3 { click_with(tab, "Lid", 23) }
  tab.type("Weather", "Deluge")
  wait(10s)
  tab.type("Weather", "Dry")
  wait(60s)
  expect figures_in(tab).water > 700
  tab
}

// The colors down that drain's two shafts, and along its tunnel.
fn look_at_drain(tab: BrowserTab) -> List<TestColor> {
  look_after(tab, 0s)
  tab.set_gpu_drawing(false)
  colors(tab, (74.0, 3.0), (74.0, 17.0))
    + colors(tab, (90.0, 3.0), (90.0, 17.0))
    + colors(tab, (74.0, 18.0), (90.0, 18.0))
}

test "a full drain is drawn empty in a pause, stays quiet, and dances again in a deluge"
    with test_tabs {
  set_time_limit(12m)
  tab = open_full_drain()
  tab.click("Pause")
  (earlier_hops, turns, drawn) = (hops(tab), figure(tab, "turns"), saved_sketch(tab))
  expect earlier_hops > 0 and look_at_drain(tab).count(is_water) > 25

  tab.click("Pump out")
  expect not look_at_drain(tab).any(is_water)
  expect figures_in(tab) is Figures { water: 0, air: 416, trapped: 0, .. }
    and is_paused(tab)
    and tab.value("Weather") == "dry"
  expect (hops(tab), figure(tab, "turns"), saved_sketch(tab)) == (earlier_hops, turns, drawn)

  tab.click("Pause")
  wait(60s)
  expect hops(tab) == earlier_hops
  tab.type("Weather", "Deluge")
  wait(10s)
  expect hops(tab) > earlier_hops
}

test "a sealed drain that's pumped glows amber at once, and Undo brings back none of its water"
    with test_tabs {
  set_time_limit(12m)
  tab = open_full_drain()
  with_grate = saved_sketch(tab)
  click_with(tab, "Lid", 19)
  tab.click("Pause")
  tab.click("Pump out")
  expect figures_in(tab) is Figures { water: 0, air: 416, trapped: 416, .. }
    and look_at_drain(tab).all(is_amber)
  expect [74.0, 90.0].all(x => greenness(glow_in_shaft(tab, x)) > 0.62)

  figures = tab.texts(css(".figures dd"))
  tab.click("Pause")
  wait(60s)
  expect tab.texts(css(".figures dd")) == figures
  tab.click("Undo")
  expect saved_sketch(tab) == with_grate and figures_in(tab).water == 0
}

test "O pumps out the Chorus Line's own water wherever the focus is, and Start over brings it back"
    with test_tabs {
  set_time_limit(12m)
  tab = open_bare_street()
  tab.type("Street", "Chorus Line")
  tab.click("Pause")
  Figures { water, air, trapped, .. } = figures_in(tab)
  expect (water, air) == (1024, 2112) and trapped > 0

  // In the picker, O would otherwise choose Old Faithful.
  for control in ["Street", "Weather", "Pause"] {
    tab.press_in(control, "o")
    expect figures_in(tab) is Figures { water: 0, air: 2624, trapped: 0, .. }
      and tab.value("Street") == "chorus"
  }

  expect tab.is_disabled("Undo") and figure(tab, "water") == [1024, 1024, 0]
  tab.click("Start over")
  expect figures_in(tab).water == 1024
}

test "a pump and a fresh start in the same frame come in the order that they were asked for"
    with test_tabs {
  set_time_limit(12m)
  tab = open_bare_street()
  tab.type("Street", "Chorus Line")
  for control in ["Pump out", "Start over"] { tab.click(control) }
  expect figures_in(tab).water == 1024
  for control in ["Start over", "Pump out"] { tab.click(control) }
  expect figures_in(tab).water == 0
}

test "on Cloudburst Row, the rain goes on after pumping, and the lids hop again" with test_tabs {
  set_time_limit(12m)
  tab = open_page()
  tab.type("Weather", "Deluge")
  wait(8s)
  tab.click("Pause")
  (rain, earlier_hops) = (figure(tab, "water")[0], hops(tab))
  tab.click("Pump out")
  expect figures_in(tab).water > 500
    and figures_in(tab).air == 2560
    and figure(tab, "water")[0] == rain
  tab.click("Pause")
  wait(20s)
  expect figure(tab, "water")[0] > rain + 13_000 and hops(tab) > earlier_hops + 10
}

test "with nothing dug, pumping changes neither the picture nor the figures" with test_tabs {
  set_time_limit(12m)
  tab = open_bare_street()
  tab.type("Weather", "Deluge")
  wait(5s)
  tab.click("Pause")
  look_after(tab, 0s)
  (figures, puddle) =
    (tab.texts(css(".figures dd")), colors(tab, (2.0, -0.8), (142.0, -0.8), count: 40))
  tab.click("Pump out")
  look_after(tab, 0s)
  expect tab.texts(css(".figures dd")) == figures and puddle.any(is_water)
  expect colors(tab, (2.0, -0.8), (142.0, -0.8), count: 40) == puddle
}

test "O lets go of neither the cloud nor a stroke" with test_tabs {
  set_time_limit(12m)
  tab = open_bare_street()
  point_to(tab, 42.0, 14.0)
  tab.pointer_down()
  tab.press("o")
  point_to(tab, 62.0, 14.0)
  tab.pointer_up()
  expect figures_in(tab) is Figures { water: 0, air: 192, trapped: 192, .. }

  point_to(tab, 72.0, -40.0)
  tab.pointer_down()
  tab.press("o")
  wait(2s)
  expect figure(tab, "water")[0] > 1000
}

test "pumping leaves a win, its record and the kit as they are, and isn't a step for Undo"
    with test_tabs {
  set_time_limit(12m)
  tab = open_street("Quiet Night")
  click_with(tab, "Vent", 12)
  with_one_vent = saved_sketch(tab)
  click_with(tab, "Vent", 25)
  expect run_trial(tab) == "Won with 4 tiles. No hops"
  wait(5s)
  tab.click("Pause")
  tab.click("Pump out")
  expect figures_in(tab).air == 132 * 32 and verdict_in(tab) == "Won with 4 tiles. No hops"
  expect tab.has_text(css("header"), "Quiet Night ★ 4 tiles")
    and kit_left(tab) == "2 tiles, 0 vents"
  tab.click("Undo")
  expect saved_sketch(tab) == with_one_vent
}

test "pumping calls a trial off, has no effect on the next, and leaves its labels standing"
    with test_tabs {
  set_time_limit(12m)
  tab = open_street("Quiet Night")
  tab.click("Trial")
  wait(3s)
  tab.press("p")
  tab.press("o")
  expect figures_in(tab).air == 128 * 32 and is_paused(tab) and tab.is_visible("Trial")
  tab.press("p")
  wait(25s)
  expect verdict_in(tab) == ""

  // This pump is still due when the trial begins.
  tab.press("o")
  expect run_trial(tab) == "Not yet. 53 hops"
  tab.press("o")
  wait(1s)
  expect verdict_in(tab) == "Not yet. 53 hops"
  expect tab.texts(css(".labels li")) == ["12", "8", "6", "4", "6", "17"]
}

test "Pump out is beside Start over in any window, even when a record has widened the picker"
    with test_tabs {
  set_time_limit(12m)
  tab = open_street("Hush the Row")
  draw_the_row(tab)
  _ = run_trial(tab)
  tab.click("Pause")
  expect tab.has_text(css("header"), "★")
  for (width, height) in [(320, 640), (375, 740), (568, 300), (844, 390), (1280, 800)] {
    tab.resize(width, height)
    (left, pump) = (tab.bounding_box("Start over"), tab.bounding_box("Pump out"))
    expect pump.y == left.y == tab.bounding_box("Pause").y
    expect 0.0 < pump.x - left.x - left.width < 10.0 and pump.x + pump.width <= F64(width)
  }
}
