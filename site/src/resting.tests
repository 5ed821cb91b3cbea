// The drains that are slowest to come to rest: full caverns that trickle into sealed ones. Tiles
// and rows are counted from 1.
import random
import ./cloud { Weather }
import ./easel { middle_of }
import ./ground { Ground }
import ./tools { Tool }
import ./world { World }

// README.md's limit for every drain.
const limit_seconds = 5 * 60

fn tiles_in(plan: Ground) -> Int { plan.dug.count(is_dug => is_dug) }

fn dig(edit plan: Ground, tiles: (Int, Int), rows: (Int, Int)) {
  for row in rows.0..=rows.1 {
    Tool.dig.drag(edit plan, middle_of(tiles.0, row), middle_of(tiles.1, row))
  }
}

fn click(edit plan: Ground, tool: Tool, tile: Int) { tool.press(edit plan, middle_of(tile, 1)) }

fn play(edit world: World, weather: Weather, seconds: Int) {
  for _ in 0..seconds * 60 { world.step(weather, none) }
}

// The limit is only measured, so it needs room to spare. Every lid has to be on its seat by half of
// it, and stay there until after the whole.
fn expect_rest_in_time(edit world: World, plan: Ground) {
  world.rebuild(plan)
  play(edit world, :dry, limit_seconds / 2)
  for _ in 0..(limit_seconds / 2 + 20) * 60 {
    world.step(:dry, none)
    expect world.snapshot().fittings.all(fitting => fitting.lift == 0.0)
  }
}

// Fills a cavern through a grate, with a vent on its last tile, and then sets lids in their place.
fn fill_and_cap(edit plan: Ground, last_tile: Int, rainy_seconds: Int, dry_seconds: Int) -> World {
  var world = World(:bare, :dry)
  click(edit plan, :grate, 19)
  click(edit plan, :vent, last_tile)
  world.rebuild(plan)
  play(edit world, :deluge, rainy_seconds)
  play(edit world, :dry, dry_seconds)
  for tile in [19, last_tile] { click(edit plan, :lid, tile) }
  world
}

pub fn expect_small_drain_to_rest(rainy_seconds: Int) {
  var plan = Ground()
  dig(edit plan, (11, 33), (2, 3))
  var world = fill_and_cap(edit plan, 33, rainy_seconds, 15)
  dig(edit plan, (33, 33), (4, 7))
  dig(edit plan, (2, 33), (8, 8))
  dig(edit plan, (2, 8), (9, 9))
  click(edit plan, :lid, 2)
  expect tiles_in(plan) == 98
  expect_rest_in_time(edit world, plan)
}

pub fn expect_large_drain_to_rest(rainy_seconds: Int) {
  var plan = Ground()
  dig(edit plan, (4, 35), (2, 4))
  var world = fill_and_cap(edit plan, 35, rainy_seconds, 20)
  dig(edit plan, (35, 35), (5, 6))
  dig(edit plan, (2, 35), (7, 7))
  dig(edit plan, (2, 29), (8, 9))
  click(edit plan, :lid, 2)
  expect tiles_in(plan) == 196
  expect_rest_in_time(edit world, plan)
}

// The sealed one is just small enough for its lid to lift in the end.
pub fn expect_any_caverns_to_rest(seed: Int) {
  var rng = random.new(u32(seed)), plan = Ground()
  (first_tile, last_tile, floor) = (4 + rng.below(8), 32 + rng.below(4), 3 + rng.below(2))
  dig(edit plan, (first_tile, last_tile), (2, floor))
  var world = fill_and_cap(edit plan, last_tile, 10 * floor - 15 + rng.below(10), 15)
  dig(edit plan, (last_tile, last_tile), (floor, 8))
  dig(edit plan, (2, last_tile), (8, 8))
  dig(edit plan, (2, 14 * floor - 38 + rng.below(16)), (9, 9))
  click(edit plan, :lid, 2)
  expect_rest_in_time(edit world, plan)
}

test "any full cavern that trickles into a sealed one is at rest in time" {
  set_time_limit(30m)
  expect_any_caverns_to_rest(each(0..2))
}

test "a drain of 98 tiles whose lid hops after a minute is at rest in time" {
  set_time_limit(20m)
  expect_small_drain_to_rest(15)
}

test "a drain of 196 tiles whose lid hops after two minutes is at rest in time" {
  set_time_limit(30m)
  expect_large_drain_to_rest(31)
}
