import random { Rng }
import ./audit { Cause, Way }
import ./easel { Easel }
import ./field
import ./grid { Cell }
import ./ground { Column, Cover, Row, Tile }
import ./lid { Weight }
import ./plain_pockets
import ./random_play
import ./space
import ./specks { Point, point }
import ./storms { let_pass, middle, set_cover, with_drain }
import ./tools { Tool }
import ./trial { Trial }

// Only this file can look inside a World, so other files' tests do so through these.
pub fn drains_of(world: World) -> edit Drains { world.drains }
pub fn ducks_of(world: World) -> Ducks { world.ducks }

// The three rules, as they can be seen from outside. It returns why specks came and went.
fn step_and_check(
  edit world: World,
  hand_x: F64? = none,
  weather: Weather = :bursts,
) -> ignorable Set<Cause> {
  before = copy world.drains
  world.step(weather, hand_x)
  check_step(before, world)
}

fn check_step(before: Drains, world: World) -> ignorable Set<Cause> {
  drains = world.drains
  expect drains.water.all.all(speck => space.region_at(drains.room.plan, speck.at) != :earth)
  expect drains.air.all.all(speck => space.region_at(drains.room.plan, speck.at) == :drain)
  for column, mouth in drains.mouths {
    if mouth.lid is some(iron) and mouth.lift() > before.mouths[column].lift() {
      expect mouth.push > iron.weight.kilograms
      was_shut = before.mouths[column].lift() == 0.0
      expect is_pushing_up(drains, column, iron.weight, was_shut)
    }
  }

  expect drains.flow.pressures.all(pressure => pressure.abs() < 1000.0)
  expect_true_marks(world)
  audit.audit_step(before, drains, world.cloud)
}

// The page draws the result as it is if the world is paused.
fn rebuild_and_check(edit world: World, plan: Ground) {
  before = copy world.drains
  world.rebuild(plan)
  audit.audit_rebuild(before, world.drains)
  expect_true_marks(world)
}

// This reads the grid under a lid for itself, and doesn't take the mouth's word for it.
fn is_pushing_up(drains: Drains, column: Column, weight: Weight, was_shut: Bool) -> Bool {
  below = List.filled_by(4, k => grid.cell(column * 4 + k, 0))
  kilograms = below.sum(at => drains.flow.pressures[at]) / 4.0 * 10.0
  if was_shut { return kilograms > F64(weight.kilograms) }

  // Each fluid's jet pushes by its density and the square of its speed in the nozzle.
  (air, water) = (drains.flow.air.after, drains.flow.water.after)
  wet = below.map(at => min(drains.flow.wetness(at), 1.0))
  gust = -[0, 1, 2, 3].sum(k => air[field.top_of(below[k])] * (1.0 - wet[k])) / 4.0
  gush = -[0, 1, 2, 3].sum(k => water[field.top_of(below[k])] * wet[k]) / 4.0
  jets = (0.06 * (2.6 * max(gust, 0.0)).powi(2) + (2.6 * max(gush, 0.0)).powi(2)) / 6.0
  max(kilograms, 0.0) * 2.8 + jets > F64(weight.kilograms)
}

fn expect_true_marks(world: World) {
  plain_pockets.expect_true_marks(world.drains, world.snapshot(), world.tally().trapped)
}

fn play_and_check(edit world: World, seconds: Int) {
  for _ in 0..seconds * 60 { step_and_check(edit world) }
}

test "a street that starts flooded counts no air in or out for its flooded tiles" {
  // The Chorus Line has 66 tiles that start dry, and 16 that start flooded.
  expect World(:chorus, :dry).tally().air == Count { entered: 66 * 32, left: 0, here: 66 * 32 }
}

test "on Cloudburst Row every lid hops, and a geyser throws one high" {
  set_time_limit(5m)
  var world = World(:cloudburst, :bursts)
  var highest = List.filled(ground.tiles_across, 0.0)
  var spray = 0
  for _ in 0..14 * 60 {
    step_and_check(edit world)
    for column, mouth in world.drains.mouths {
      highest[column] = max(highest[column], mouth.lift())
    }

    spray =
      max(spray, world.drains.water.all.count(speck => speck.at.x > 50.0 and speck.at.y < -10.0))
  }

  expect highest.count(lift => lift > 1.0) == 5 and highest.any(lift => lift > 10.0) and spray > 100
}

test "on the Chorus Line all five lids hop in turn" {
  set_time_limit(5m)
  var world = World(:chorus, :bursts)
  play_and_check(edit world, 18)
  expect world.tally().longest_run == 5
}

test "two vents calm Sleepless Street, and one doesn't" {
  set_time_limit(5m)
  vents: List<Column> = each([], [11], [11, 24])
  var world = World(:sleepless, :bursts), plan = Scene.sleepless.plan()
  for column in vents { plan.set_cover(column, :vent) }
  world.rebuild(plan)
  play_and_check(edit world, 2)

  earlier_hops = world.tally().hops
  play_and_check(edit world, 14)
  expect if vents.size == 2 {
    world.tally().hops == earlier_hops
  } else {
    world.tally().hops > earlier_hops + 3
  }
}

test "Sleepless Street and the Chorus Line are lively in their second cloudburst too" {
  set_time_limit(10m)
  (scene, fewest_hops) = each((Scene.sleepless, 35), (Scene.chorus, 5))
  var world = World(scene, :bursts)
  let_pass(edit world, :bursts, 24 * 60)
  earlier_hops = world.tally().hops
  let_pass(edit world, :bursts, 25 * 60)
  expect world.tally().hops - earlier_hops >= fewest_hops
}

test "Geyser Square has tall geysers, in its second cloudburst as well as its first" {
  set_time_limit(10m)
  var world = World(:geysers, :bursts)
  for _ in 0..2 {
    var highest = 0.0, spray = 0
    for _ in 0..24 * 60 {
      world.step(:bursts, none)
      for mouth in world.drains.mouths { highest = max(highest, mouth.lift()) }

      // The rain doesn't reach this far from the cloud.
      far_and_high = world.drains.water.all.count(
        speck => (speck.at.x - 72.0).abs() > 25.0 and speck.at.y < -10.0
      )
      spray = max(spray, far_and_high)
    }

    expect highest > 10.0 and spray > 100
  }
}

type Across = Int where -4 <= it < 148
type Down = Int where -4 <= it < 40
data Move { tool: Tool, from: (Across, Down), to: (Across, Down), cloud_x: Across }
type Moves = List<Move> where it.size <= 5

test "the rules hold while a player digs, fills and drags in the middle of a storm" (
  scene: Scene,
  moves: Moves,
) {
  set_time_limit(5m)
  var world = World(scene, :bursts), plan = scene.plan()
  for move in moves {
    from = point(F64(move.from.0), F64(move.from.1))
    move.tool.press(edit plan, from)
    move.tool.drag(edit plan, from, point(F64(move.to.0), F64(move.to.1)))
    rebuild_and_check(edit world, plan)
    for _ in 0..25 { step_and_check(edit world, hand_x: F64(move.cloud_x)) }
  }

  expect world.drains.water.entered > 0
}

// Ten seconds in which a player holds the cloud over a drain, lets go, and changes the ground.
fn play_at_random(seed: u32) -> Set<Cause> {
  var rng = random.new(seed), world = World(:bare, :dry), causes = Set<Cause>()
  var plan = random_play.any_plan(edit rng, needs_outfall: rng.below(3) == 0)
  for _ in 0..5 {
    rebuild_and_check(edit world, plan)
    hand_x: F64? = if rng.below(4) > 0 { random_play.any_cloud_x(edit rng, plan) } else { none }
    for _ in 0..2 * 60 {
      for cause in step_and_check(edit world, hand_x, weather: :dry) { causes.add(cause) }
    }

    random_play.meddle(edit rng, edit plan)
  }

  causes
}

test "the rules hold in long play on branching drains, which meets every way in and out" {
  set_time_limit(20m)
  causes =
    Set.of(List.filled_by(24, seed => u32(seed)).flat_map(seed => play_at_random(seed).keys()))
  expect [Cause.rained, :reached_canal, :dragged_down, :seeped].all(cause => causes.has(cause))
  for way in Way.all {
    expect causes.has(:blew_in(way)) and causes.has(:blew_out(way))
    expect way == :vent or (causes.has(:flowed_in(way)) and causes.has(:flowed_out(way)))
  }
}

test "the rules hold in every step of a trial" {
  set_time_limit(10m)
  easel = each(Easel(:quiet_night), Easel.solved(:old_faithful), Easel.solved(:hush_the_row))
  var (trial, world) = Trial.begin(easel.challenge(), easel.plan)
  expect_true_marks(world)
  while trial.seconds_left() > 0 {
    before = copy world.drains
    trial.step(edit world)
    check_step(before, world)
  }
}

test "sealing a flooded drain, and then digging out all the ground, breaks no rule" {
  set_time_limit(5m)
  var world = World(:cloudburst, :bursts), plan = Scene.cloudburst.plan()
  play_and_check(edit world, 6)
  Tool.fill.drag(edit plan, point(0.0, 1.0), point(143.0, 1.0))
  Tool.fill.press(edit plan, point(142.0, 34.0))
  world.rebuild(plan)
  play_and_check(edit world, 1)

  for tile in ground.all_tiles() { plan.dig(tile) }
  world.rebuild(plan)
  play_and_check(edit world, 1)
  expect world.tally().air.here > 8000
}

test "a pit that's dug in a pause, where a squeezed pocket has been filled in, leaves its lid still" {
  set_time_limit(5m)
  var world = World(:cloudburst, :bursts), plan = Scene.cloudburst.plan()
  while world.drains.mouths[32].push < 100 { world.step(:bursts, none) }
  for row in 0..2 { plan.fill(Tile { column: 32, row }) }
  world.rebuild(plan)
  plan.dig(Tile { column: 32, row: 0 })
  world.rebuild(plan)

  for _ in 0..30 {
    in_pit = world.snapshot().glows.filter(glow => glow.at.x > 128.0 and glow.at.y < 4.0)
    expect in_pit.size == 16 and in_pit.all(glow => glow.squeeze < 0.1)
    world.step(:bursts, none)
    expect world.drains.mouths[32].lift() == 0.0
  }
}

// The middle lid has to stay on its seat, and the count of air to stay at `air`.
fn expect_calm(edit world: World, weather: Weather, seconds: Int, air: Count) {
  hops = world.tally().hops
  for _ in 0..seconds * 60 {
    world.step(weather, none)
    expect world.drains.mouths[middle - 1].lift() == 0.0 and Count.of(world.drains.air) == air
  }

  expect world.tally().hops == hops
}

test "a minute of rain neither lifts the lid of a sealed pit nor adds to its air" {
  set_time_limit(10m)
  weather = each(Weather.bursts, Weather.deluge)
  var world = World(:bare, weather)
  set_cover(edit world, middle, :lid(each(Weight.all)))
  expect_calm(edit world, weather, 60, Count { entered: 32, left: 0, here: 32 })
}

test "a minute of rain neither lifts the lid of a long sealed tunnel nor adds to its air" {
  set_time_limit(10m)
  var world = with_drain(6, 11, 27, [(middle, :lid(each(Weight.light, Weight.heavy)))])
  expect_calm(edit world, :bursts, 60, Count { entered: 704, left: 0, here: 704 })
}

test "a deluge doesn't lift the lid of a pit that's full of water" {
  set_time_limit(10m)
  var world = World(:bare, :deluge)
  set_cover(edit world, middle, :grate)

  // A step more or less leaves the pit a speck or two over or under full.
  let_pass(edit world, :deluge, 5 * 60 + each(-1, 0, 1))
  let_pass(edit world, :dry, 20 * 60)
  set_cover(edit world, middle, :lid(:light))
  let_pass(edit world, :dry, 5 * 60)
  expect world.drains.water.all.count(speck => speck.at.y > 0.0) >= 60
  expect_calm(edit world, :deluge, 30, world.tally().air)
}

fn is_puddle_over(world: World, tile: Int) -> Bool {
  world.drains.flow.is_wet(grid.cell((tile - 1) * 4 + 1, -1))
}

test "air under a vent isn't trapped by a flood, but is when the shaft is filled in" {
  set_time_limit(10m)
  var world = with_drain(4, 15, 23, [(middle, :vent)], weather: :deluge)
  for _ in 0..25 * 60 {
    world.step(:deluge, none)
    expect world.tally().trapped == 0 and world.snapshot().glows.is_empty()
    expect not world.drains.water.all.any(speck => speck.at.y >= 0.0 and 0.0 <= speck.at.x < 144.0)
  }

  expect is_puddle_over(world, middle) and (world.tally().air.here - 384).abs() < 10

  var plan = copy world.drains.room.plan
  plan.fill(Tile { column: middle - 1, row: 1 })
  world.rebuild(plan)
  for _ in 0..30 {
    // Ten tiles of 16 cells glow, all of them below the one that was filled.
    glows = world.snapshot().glows
    expect glows.size == 160 and glows.all(glow => glow.at.y > 8.0)
    expect world.tally().trapped == world.drains.air.all.count(speck => speck.at.y > 8.0) > 300
    world.step(:deluge, none)
  }
}

test "on Cloudburst Row, air that can reach a vent never glows" {
  set_time_limit(10m)
  var world = World(:cloudburst, :bursts), puddled = Set<Int>()
  vents: List<Int> = [10, 16, 21]
  for tile in vents { set_cover(edit world, tile, :vent) }
  for _ in 0..25 * 60 {
    world.step(:bursts, none)
    expect_true_marks(world)
    for tile in vents.filter(tile => is_puddle_over(world, tile)) { puddled.add(tile) }
  }

  expect puddled.size == 3
}

type Columns = List<Column> where 1 <= it.size <= 4
type FloodDepth = Int where 1 <= it <= 8

// Lays water along the whole street, this many cells deep.
fn flood_street(edit world: World, depth: FloodDepth) {
  for across in 0..2 * grid.street_length {
    for up in 0..2 * depth {
      world.drains.add_raindrop(point(F64(across) + 0.5, -F64(up) - 0.5) / 2.0)
    }
  }
}

test "wherever the vents are, and however deep the flood, air that can reach one is gray" (
  scene: Scene,
  vents: Columns,
  depth: FloodDepth,
) {
  set_time_limit(5m)
  var world = World(scene, :bursts)
  for column in vents { set_cover(edit world, column + 1, :vent) }
  flood_street(edit world, depth)
  for _ in 0..10 {
    world.step(:bursts, none)
    expect_true_marks(world)
  }
}

// The page draws the result as it is if the world is paused.
fn pump_and_check(edit world: World) {
  (before, seen, score) = (copy world.drains, world.snapshot(), world.score())
  world.pump_out()
  audit.audit_pumping(before, world.drains)
  expect_true_marks(world)

  now = world.snapshot()
  expect now.glows.all(glow => glow.haze == 1.0 and glow.squeeze == 0.0)
  expect now.fittings == seen.fittings.map(fitting => snapshot.Fitting { ..fitting, load: 0.0 })
  expect now.ducks.map(duck => duck.at) == seen.ducks.map(duck => duck.at)
  expect (now.cloud_x, now.storm, world.score()) == (seen.cloud_x, seen.storm, score)
}

test "pumping in a deluge leaves the rain and a flying lid where they are, and the dance goes on" {
  set_time_limit(5m)
  var world = World(:cloudburst, :deluge)
  let_pass(edit world, :deluge, 8 * 60)
  while world.drains.mouths.all(mouth => mouth.lift() < 1.0) { world.step(:deluge, none) }
  hops = world.tally().hops
  pump_and_check(edit world)
  expect world.tally().air.here == 2560 and world.tally().water.here > 500

  while world.drains.mouths.any(mouth => mouth.lift() > 0.0) {
    before = copy world.drains.mouths
    step_and_check(edit world, weather: :deluge)
    for column, mouth in world.drains.mouths { expect mouth.lift() <= before[column].lift() }
  }

  expect world.tally().hops == hops
  for _ in 0..15 * 60 { step_and_check(edit world, weather: :deluge) }
  expect world.tally().hops > hops + 10
}

test "the rules hold when a player pumps again and again in a storm, and digs in between" {
  set_time_limit(10m)
  var rng = random.new(each(0..6)), world = World(:bare, :dry)
  var plan = random_play.any_plan(edit rng, needs_outfall: rng.below(2) == 0)
  for _ in 0..4 {
    rebuild_and_check(edit world, plan)
    for _ in 0..rng.below(3) { pump_and_check(edit world) }
    hand_x = random_play.any_cloud_x(edit rng, plan)
    for _ in 0..rng.below(4 * 60) { step_and_check(edit world, hand_x, weather: :dry) }
    pump_and_check(edit world)
    step_and_check(edit world, hand_x, weather: :dry)
    random_play.meddle(edit rng, edit plan)
  }
}

test "the ducks in a pumped drain drop straight to its floor, however fast they were going" {
  set_time_limit(5m)
  scene = each(Scene.cloudburst, Scene.sleepless, Scene.geysers)
  var world = World(scene, :deluge)
  let_pass(edit world, :deluge, each(5, 9) * 60)
  pump_and_check(edit world)
  (plan, ducks) = (scene.plan(), copy world.ducks.all)
  expect ducks.any(duck => space.region_at(plan, duck.at) == :drain)

  // With none of the street's water, nothing sweeps them on again.
  var dry = Drains(plan)
  for _ in 0..3 * 60 {
    dry.step()
    world.ducks.step(dry, Cloud(0.0))
  }

  for duck in ducks.filter(duck => space.region_at(plan, duck.at) == :drain) {
    expect world.ducks.all.any(
      settled => (settled.at.x - duck.at.x).abs() <= 1.3
        and settled.velocity == point(0.0, 0.0)
        and space.region_at(plan, settled.at + point(0.0, 0.5)) == :earth
    )
  }
}

// No lid may rise at all, and those that are up have to come down.
fn pump_and_expect_rest(edit world: World, seconds: Int) {
  expect world.drains.water.all.all(speck => speck.at.y >= 0.0)
  pump_and_check(edit world)
  for _ in 0..seconds * 60 {
    lifts = world.drains.mouths.map(mouth => mouth.lift())
    world.step(:dry, none)
    for column, mouth in world.drains.mouths { expect mouth.lift() <= lifts[column] }
  }

  expect world.drains.mouths.all(mouth => mouth.lift() == 0.0)
}

// A drain whose lowest rows are flooded, under light lids, which are the easiest to lift. It may be
// sealed, and if it has an outfall it's soon gushing.
fn any_flooded_drain(edit rng: Rng) -> World {
  var plan = random_play.any_plan(edit rng, needs_outfall: rng.below(2) == 0)
  has_only_lids = rng.below(2) == 0
  for edit cover in plan.covers {
    if cover is :lid(_) or (has_only_lids and cover != :paving) { cover = :lid(:light) }
  }

  var world = World.before_rain(:bare, plan)
  level = rng.below(5)
  for tile in ground.all_tiles() {
    if plan.is_dug(tile) and tile.row >= level { world.drains.flood(tile) }
  }

  world
}

test "on a dry street, pumping lifts no lid, however the water was moving" {
  set_time_limit(20m)
  var rng = random.new(each(0..24)), world = any_flooded_drain(edit rng)
  let_pass(edit world, :dry, 1 + rng.below(120))
  while world.drains.water.all.any(speck => speck.at.y < 0.0) { world.step(:dry, none) }
  pump_and_expect_rest(edit world, 20)
}

test "no lid of a ready-made street hops in the minute after it's pumped" {
  set_time_limit(20m)
  var world = World(each(Scene.cloudburst, Scene.chorus, Scene.sleepless, Scene.geysers), :bursts)
  let_pass(edit world, :bursts, 14 * 60)
  let_pass(edit world, :dry, 60 * 60)
  pump_and_expect_rest(edit world, 60)
}

test "a full drain's lids stay on their seats once it's pumped, whether it's sealed or not" {
  set_time_limit(10m)
  var world = with_drain(5, 19, 23, [(19, :grate), (23, :lid(:heavy))])
  let_pass(edit world, :deluge, 10 * 60)
  let_pass(edit world, :dry, 60 * 60)
  set_cover(edit world, middle, each(Cover.grate, Cover.lid(:light)))
  pump_and_expect_rest(edit world, 60)
}
