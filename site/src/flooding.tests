// Water on the street never lifts a shut lid or puts air beneath it, and never blocks a vent.
import test_tabs { css }
import ./cloud { Weather }
import ./grid
import ./ground { Column, Tile }
import ./lid { Weight }
import ./playing { open_bare_street }
import ./scenes { Scene }
import ./specks { point }
import ./storms { let_pass, middle, set_cover, with_drain }
import ./tally { Count }
import ./viewing { color, colors, is_amber, is_water, look_after, tap }
import ./world { World, drains_of, expect_true_marks }

// The middle lid has to stay on its seat, and the count of air to stay at `air`.
fn expect_calm(edit world: World, weather: Weather, seconds: Int, air: Count) {
  hops = world.tally().hops
  for _ in 0..seconds * 60 {
    world.step(weather, none)
    expect drains_of(world).mouths[middle - 1].lift() == 0.0
      and Count.of(drains_of(world).air) == air
  }

  expect world.tally().hops == hops
}

test "a minute of rain neither lifts the lid of a sealed pit nor adds to its air" {
  set_time_limit(10m)
  weather = each(Weather.bursts, Weather.deluge)
  var world = World(:bare, weather)
  set_cover(edit world, middle, :lid(each(Weight.all)))
  expect_calm(edit world, weather, 60, Count { entered: 32, left: 0, here: 32 })
}

test "a minute of rain neither lifts the lid of a long sealed tunnel nor adds to its air" {
  set_time_limit(10m)
  var world = with_drain(6, 11, 27, [(middle, :lid(each(Weight.light, Weight.heavy)))])
  expect_calm(edit world, :bursts, 60, Count { entered: 704, left: 0, here: 704 })
}

test "a deluge doesn't lift the lid of a pit that's full of water" {
  set_time_limit(10m)
  var world = World(:bare, :deluge)
  set_cover(edit world, middle, :grate)

  // A step more or less leaves the pit a speck or two over or under full.
  let_pass(edit world, :deluge, 5 * 60 + each(-1, 0, 1))
  let_pass(edit world, :dry, 20 * 60)
  set_cover(edit world, middle, :lid(:light))
  let_pass(edit world, :dry, 5 * 60)
  expect drains_of(world).water.all.count(speck => speck.at.y > 0.0) >= 60
  expect_calm(edit world, :deluge, 30, world.tally().air)
}

fn is_puddle_over(world: World, tile: Int) -> Bool {
  drains_of(world).flow.is_wet(grid.cell((tile - 1) * 4 + 1, -1))
}

test "air under a vent isn't trapped by a flood, but is when the shaft is filled in" {
  set_time_limit(10m)
  var world = with_drain(4, 15, 23, [(middle, :vent)], weather: :deluge)
  for _ in 0..25 * 60 {
    world.step(:deluge, none)
    expect world.tally().trapped == 0 and world.snapshot().glows.is_empty()
    expect not drains_of(world).water.all
      .any(speck => speck.at.y >= 0.0 and 0.0 <= speck.at.x < 144.0)
  }

  expect is_puddle_over(world, middle) and (world.tally().air.here - 384).abs() < 10

  var plan = copy drains_of(world).room.plan
  plan.fill(Tile { column: middle - 1, row: 1 })
  world.rebuild(plan)
  for _ in 0..30 {
    // Ten tiles of 16 cells glow, all of them below the one that was filled.
    glows = world.snapshot().glows
    expect glows.size == 160 and glows.all(glow => glow.at.y > 8.0)
    expect world.tally().trapped == drains_of(world).air.all.count(speck => speck.at.y > 8.0) > 300
    world.step(:deluge, none)
  }
}

test "on Cloudburst Row, air that can reach a vent never glows" {
  set_time_limit(10m)
  var world = World(:cloudburst, :bursts), puddled = Set<Int>()
  vents: List<Int> = [10, 16, 21]
  for tile in vents { set_cover(edit world, tile, :vent) }
  for _ in 0..25 * 60 {
    world.step(:bursts, none)
    expect_true_marks(world)
    for tile in vents.filter(tile => is_puddle_over(world, tile)) { puddled.add(tile) }
  }

  expect puddled.size == 3
}

type Columns = List<Column> where 1 <= it.size <= 4
type FloodDepth = Int where 1 <= it <= 8

// Lays water along the whole street, this many cells deep.
fn flood_street(edit world: World, depth: FloodDepth) {
  for across in 0..2 * grid.street_length {
    for up in 0..2 * depth {
      drains_of(edit world).add_raindrop(point(F64(across) + 0.5, -F64(up) - 0.5) / 2.0)
    }
  }
}

test "wherever the vents are, and however deep the flood, air that can reach one is gray" (
  scene: Scene,
  vents: Columns,
  depth: FloodDepth,
) {
  set_time_limit(5m)
  var world = World(scene, :bursts)
  for column in vents { set_cover(edit world, column + 1, :vent) }
  flood_street(edit world, depth)
  for _ in 0..10 {
    world.step(:bursts, none)
    expect_true_marks(world)
  }
}

test "in a deluge, a sealed pit's lid sits still, and a flooded vent's air stays gray"
    with test_tabs {
  set_time_limit(12m)
  tab = open_bare_street()
  tab.click("Lid")
  tap(tab, 74.0, -1.0)
  tab.type("Weather", "Deluge")
  look_after(tab, 3s)
  expect tab.texts(css(".air dd")) == ["32 in − 0 out = 32"] and tab.texts(css(".hops dd")) == ["0"]
  expect tab.texts(css(".trapped dd")) == ["32"] and is_amber(color(tab, 74.0, 2.5))

  tab.click("Vent")
  tap(tab, 74.0, -1.0)
  look_after(tab, 500ms)
  expect colors(tab, (72.2, -1.2), (72.8, -1.2)).any(is_water)
  expect tab.texts(css(".trapped dd")) == ["0"]
  expect not colors(tab, (72.5, 2.5), (75.5, 2.5)).any(is_amber)
}
