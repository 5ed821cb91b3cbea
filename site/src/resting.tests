// With no rain and no change by the player, every lid comes to rest. Tiles and rows are counted
// from 1.
import random { Rng }
import test_tabs { wait }
import ./easel { Easel, tiles_in }
import ./ground { Cover }
import ./playing { open_street }
import ./random_play
import ./scenes { Scene }
import ./storms { let_pass, middle, set_cover, with_drain }
import ./viewing { color, drag, figure, is_amber, is_water, look_after, tap }
import ./world { World, drains_of }

fn are_lids_down(world: World) -> Bool { drains_of(world).mouths.all(mouth => mouth.lift() == 0.0) }

// After `within` dry seconds, every lid has to be on its seat, and stay there for `stays` more.
fn expect_rest(edit world: World, within: Int = 60, stays: Int = 120) {
  let_pass(edit world, :dry, within * 60)
  hops = world.tally().hops
  expect are_lids_down(world)
  for _ in 0..stays * 60 {
    world.step(:dry, none)
    expect are_lids_down(world)
  }

  expect world.tally().hops == hops
}

// Fills a drain through its grate, lets it stand, and then sets a lid in place of the grate.
fn fill_and_cap(edit world: World, rainy_seconds: Int, dry_seconds: Int) {
  let_pass(edit world, :deluge, rainy_seconds * 60)
  let_pass(edit world, :dry, dry_seconds * 60)
  set_cover(edit world, middle, :lid(:light))
}

test "the lids of a deep tunnel hop in a storm, and come to rest after it" {
  set_time_limit(10m)
  (light, medium) = (Cover.lid(:light), Cover.lid(:medium))
  var world = match each(1..=4) {
    1 => with_drain(6, 11, 27, [(19, :grate), (11, light)])
    2 => with_drain(6, 10, 32, [(19, :grate), (10, light), (14, light), (23, medium)])
    3 => with_drain(8, 6, 30, [(19, :grate), (23, light)])
    else => with_drain(6, 14, 30, [(19, :grate), (20, medium)])
  }

  let_pass(edit world, :bursts, 40 * 60)
  expect world.tally().hops > 0
  expect_rest(edit world)
}

test "a brim-full drain with only a lid and a vent comes to rest" {
  set_time_limit(10m)
  var world = with_drain(3, 17, 21, [(19, :grate), (21, :vent)])
  let_pass(edit world, :bursts, 40 * 60)
  let_pass(edit world, :dry, 10 * 60)
  set_cover(edit world, middle, :lid(:light))
  expect_rest(edit world)
}

test "each ready-made street comes to rest, and a deluge starts Cloudburst Row dancing again" {
  set_time_limit(10m)
  scene = each(Scene.cloudburst, Scene.chorus, Scene.sleepless, Scene.geysers)
  var world = World(scene, :bursts)
  let_pass(edit world, :bursts, 40 * 60)
  expect_rest(edit world)
  if scene != :cloudburst { return }

  hops = world.tally().hops
  let_pass(edit world, :deluge, 25 * 60)
  expect world.tally().hops >= hops + 10
}

test "the gutters don't keep a long, shallow tunnel sloshing" {
  set_time_limit(10m)
  var world = with_drain(2, 3, 34, [(19, :grate), (17, :lid(:heavy))])
  let_pass(edit world, :bursts, 40 * 60)
  expect_rest(edit world)
}

test "a geyser that falls back into grates doesn't become a fountain" {
  set_time_limit(10m)
  covers: List<(Int, Cover)> = [
    (19, :grate), (22, :grate), (24, :lid(:light)), (28, :grate), (29, :grate),
  ]
  var world = with_drain(3, 17, 29, covers)
  let_pass(edit world, :deluge, 15 * 60)
  expect_rest(edit world)
}

// A tunnel under the cloud with a grate in the middle, and up to `most` other covers of these
// kinds.
fn any_drain(edit rng: Rng, most: Int, kinds: [Cover]) -> World {
  (from, to) = (19 - rng.below(12), 20 + rng.below(12))
  covers = List.filled_by(
    1 + rng.below(most),
    _ => (from + rng.below(to - from + 1), kinds[rng.below(kinds.size)]),
  )
  with_drain(2 + rng.below(8), from, to, covers + [(19, :grate)])
}

test "whatever its covers, a drain has stopped spilling onto the street after a dry minute" {
  set_time_limit(20m)
  var rng = random.new(each(0..12))
  var world = any_drain(edit rng, 10, [:grate, :grate, :grate, :vent, :lid(:light), :lid(:medium)])
  let_pass(edit world, :deluge, (10 + rng.below(10)) * 60)
  let_pass(edit world, :dry, 60 * 60)
  for _ in 0..60 {
    world.step(:dry, none)
    expect are_lids_down(world)
    expect drains_of(world).water.all.all(speck => speck.at.y > -1.0)
  }
}

test "branching drains come to rest, with outfalls or without, wherever the cloud has been" {
  set_time_limit(20m)
  seed = u32(each(0..16))
  var rng = random.new(seed), world = World(:bare, :dry)
  var plan = random_play.any_plan(edit rng, needs_outfall: seed % 2 == 0)
  world.rebuild(plan)
  for _ in 0..3 {
    hand_x = random_play.any_cloud_x(edit rng, plan)
    for _ in 0..(2 + rng.below(6)) * 60 { world.step(:dry, hand_x) }
  }

  // A full drain is slowest to settle when it's given somewhere new to empty into.
  if seed % 4 >= 2 {
    random_play.grow(edit rng, edit plan, 12)
    world.rebuild(plan)
  }

  expect_rest(edit world, stays: 20)
}

test "a vent doesn't rattle the lid of a small, full drain" {
  set_time_limit(10m)
  var world = with_drain(2, 18, 20, [(19, :grate), (18, :vent)])
  fill_and_cap(edit world, 4, 5)
  expect_rest(edit world)
}

test "air that's left along a ceiling doesn't creep under a lid minutes later" {
  set_time_limit(10m)
  var world = with_drain(9, 15, 31, [(19, :grate), (16, :lid(:light))])
  fill_and_cap(edit world, 10, 15)
  expect_rest(edit world)
}

// A late hop is rare, so this looks for anything that could lead to one.
test "after a dry minute the water is still, no air comes in, and the push on each lid is steady" {
  set_time_limit(20m)
  var rng = random.new(each(0..12))
  var world = any_drain(edit rng, 3, [:vent, :lid(:light), :lid(:medium), :lid(:heavy)])
  if rng.below(3) == 0 {
    let_pass(edit world, :bursts, 40 * 60)
  } else {
    fill_and_cap(edit world, 4 + rng.below(12), rng.below(15))
  }

  let_pass(edit world, :dry, 60 * 60)
  calm = copy drains_of(world)
  for _ in 0..20 * 60 {
    world.step(:dry, none)
    for column, mouth in drains_of(world).mouths {
      if mouth.lid is none { continue }
      expect mouth.lift() == 0.0 and (mouth.push - calm.mouths[column].push).abs() <= 2
    }
  }

  expect drains_of(world).air.entered == calm.air.entered
    and drains_of(world).water.left == calm.water.left
  for k, speck in drains_of(world).water.all {
    expect (speck.at - calm.water.all[k].at).length() < 0.5
  }
}

test "a huge cavern that empties into another is at rest within two minutes" {
  set_time_limit(20m)
  var world = World(:bare, :dry), easel = Easel.bare()
  easel.dig((4, 35), (2, 5))
  easel.click(:lid, middle)
  for _ in 0..3 { easel.click(:lid, 35) }
  world.rebuild(easel.plan)
  for tile in ground.all_tiles() {
    if easel.plan.is_dug(tile) { drains_of(edit world).flood(tile) }
  }

  easel.dig((2, 35), (7, 9))
  easel.click(:lid, 2)
  easel.click(:dig, 5, row: 6)
  world.rebuild(easel.plan)
  let_pass(edit world, :dry, 60 * 60)
  expect world.tally().hops > 0
  expect_rest(edit world, stays: 20)
}

// The slowest drains are full caverns that trickle into sealed ones. README.md's limit of five
// minutes is only measured, so it needs room to spare: they have to be at rest by half of it, and
// stay so until after the whole.
const slow_seconds = 5 * 60 / 2

// The easel's cavern is filled with a vent on its last tile, and then has lids for both its covers.
fn full_cavern(edit easel: Easel, last_tile: Int, rainy_seconds: Int, dry_seconds: Int) -> World {
  var world = World(:bare, :dry)
  easel.click(:grate, middle)
  easel.click(:vent, last_tile)
  world.rebuild(easel.plan)
  fill_and_cap(edit world, rainy_seconds, dry_seconds)
  set_cover(edit world, last_tile, :lid(:light))
  easel.plan = drains_of(world).room.plan
  world
}

pub fn expect_small_drain_to_rest(rainy_seconds: Int) {
  var easel = Easel.bare()
  easel.dig((11, 33), (2, 3))
  var world = full_cavern(edit easel, 33, rainy_seconds, 15)
  easel.dig((33, 33), (4, 7))
  easel.dig((2, 33), (8, 8))
  easel.dig((2, 8), (9, 9))
  easel.click(:lid, 2)
  expect tiles_in(easel.plan) == 98
  world.rebuild(easel.plan)
  expect_rest(edit world, within: slow_seconds, stays: slow_seconds + 20)
}

pub fn expect_large_drain_to_rest(rainy_seconds: Int) {
  var easel = Easel.bare()
  easel.dig((4, 35), (2, 4))
  var world = full_cavern(edit easel, 35, rainy_seconds, 20)
  easel.dig((35, 35), (5, 6))
  easel.dig((2, 35), (7, 7))
  easel.dig((2, 29), (8, 9))
  easel.click(:lid, 2)
  expect tiles_in(easel.plan) == 196
  world.rebuild(easel.plan)
  expect_rest(edit world, within: slow_seconds, stays: slow_seconds + 20)
}

// The sealed one is just small enough for its lid to lift in the end.
pub fn expect_any_caverns_to_rest(seed: Int) {
  var rng = random.new(u32(seed)), easel = Easel.bare()
  (first_tile, last_tile, floor) = (4 + rng.below(8), 32 + rng.below(4), 3 + rng.below(2))
  easel.dig((first_tile, last_tile), (2, floor))
  var world = full_cavern(edit easel, last_tile, 10 * floor - 15 + rng.below(10), 15)
  easel.dig((last_tile, last_tile), (floor, 8))
  easel.dig((2, last_tile), (8, 8))
  easel.dig((2, 14 * floor - 38 + rng.below(16)), (9, 9))
  easel.click(:lid, 2)
  world.rebuild(easel.plan)
  expect_rest(edit world, within: slow_seconds, stays: slow_seconds + 20)
}

test "any full cavern that trickles into a sealed one is at rest in time" {
  set_time_limit(30m)
  expect_any_caverns_to_rest(each(0..2))
}

test "a drain of 98 tiles whose lid hops after a minute is at rest in time" {
  set_time_limit(20m)
  expect_small_drain_to_rest(15)
}

test "a drain of 196 tiles whose lid hops after two minutes is at rest in time" {
  set_time_limit(30m)
  expect_large_drain_to_rest(31)
}

test "a minute after Dry is chosen, Hops has stopped and the lid is drawn on its seat"
    with test_tabs {
  set_time_limit(12m)
  tab = open_street("Bare Street")
  drag(tab, (42.0, 22.0), (106.0, 22.0))
  tab.click("Grate")
  tap(tab, 74.0, -1.0)
  tab.click("Lid")
  tap(tab, 42.0, -1.0)
  wait(12s)
  tab.type("Weather", "Dry")
  wait(60s)

  (hops, air) = (figure(tab, "hops"), figure(tab, "air"))
  look_after(tab, 10s)
  expect hops[0] > 0 and figure(tab, "hops") == hops and figure(tab, "air") == air
  expect is_amber(color(tab, 39.8, -0.2)) and is_water(color(tab, 42.0, 10.0))
}
