// An audit of the rules in every step, through storms, trials and random play: the counts, the lids
// and the trapped air.
import random
import ./audit { Cause, Way }
import ./easel { Easel }
import ./field
import ./grid
import ./ground { Column, Tile }
import ./lid { Weight }
import ./plain_pockets
import ./random_play
import ./space
import ./specks { point }
import ./tools { Tool }
import ./trial { Trial }

// Only this file can look inside a World, so other files' tests do so through these.
pub fn drains_of(world: World) -> edit Drains { world.drains }
pub fn ducks_of(world: World) -> Ducks { world.ducks }

// The three rules, as they can be seen from outside. It returns why specks came and went.
pub fn step_and_check(
  edit world: World,
  hand_x: F64? = none,
  weather: Weather = :bursts,
) -> ignorable Set<Cause> {
  before = copy world.drains
  world.step(weather, hand_x)
  check_step(before, world)
}

fn check_step(before: Drains, world: World) -> ignorable Set<Cause> {
  drains = world.drains
  expect drains.water.all.all(speck => space.region_at(drains.room.plan, speck.at) != :earth)
  expect drains.air.all.all(speck => space.region_at(drains.room.plan, speck.at) == :drain)
  for column, mouth in drains.mouths {
    if mouth.lid is some(iron) and mouth.lift() > before.mouths[column].lift() {
      expect mouth.push > iron.weight.kilograms
      was_shut = before.mouths[column].lift() == 0.0
      expect is_pushing_up(drains, column, iron.weight, was_shut)
    }
  }

  expect drains.flow.pressures.all(pressure => pressure.abs() < 1000.0)
  expect_true_marks(world)
  audit.audit_step(before, drains, world.cloud)
}

// The page draws the result as it is if the world is paused.
pub fn rebuild_and_check(edit world: World, plan: Ground) {
  before = copy world.drains
  world.rebuild(plan)
  audit.audit_rebuild(before, world.drains)
  expect_true_marks(world)
}

// This reads the grid under a lid for itself, and doesn't take the mouth's word for it.
fn is_pushing_up(drains: Drains, column: Column, weight: Weight, was_shut: Bool) -> Bool {
  below = List.filled_by(4, k => grid.cell(column * 4 + k, 0))
  kilograms = below.sum(at => drains.flow.pressures[at]) / 4.0 * 10.0
  if was_shut { return kilograms > F64(weight.kilograms) }

  // Each fluid's jet pushes by its density and the square of its speed in the nozzle.
  (air, water) = (drains.flow.air.after, drains.flow.water.after)
  wet = below.map(at => min(drains.flow.wetness(at), 1.0))
  gust = -[0, 1, 2, 3].sum(k => air[field.top_of(below[k])] * (1.0 - wet[k])) / 4.0
  gush = -[0, 1, 2, 3].sum(k => water[field.top_of(below[k])] * wet[k]) / 4.0
  jets = (0.06 * (2.6 * max(gust, 0.0)).powi(2) + (2.6 * max(gush, 0.0)).powi(2)) / 6.0
  max(kilograms, 0.0) * 2.8 + jets > F64(weight.kilograms)
}

pub fn expect_true_marks(world: World) {
  plain_pockets.expect_true_marks(world.drains, world.snapshot(), world.tally().trapped)
}

pub fn play_and_check(edit world: World, seconds: Int) {
  for _ in 0..seconds * 60 { step_and_check(edit world) }
}

test "a street that starts flooded counts no air in or out for its flooded tiles" {
  // The Chorus Line has 66 tiles that start dry, and 16 that start flooded.
  expect World(:chorus, :dry).tally().air == Count { entered: 66 * 32, left: 0, here: 66 * 32 }
}

type Across = Int where -4 <= it < 148
type Down = Int where -4 <= it < 40
data Move { tool: Tool, from: (Across, Down), to: (Across, Down), cloud_x: Across }
type Moves = List<Move> where it.size <= 5

test "the rules hold while a player digs, fills and drags in the middle of a storm" (
  scene: Scene,
  moves: Moves,
) {
  set_time_limit(5m)
  var world = World(scene, :bursts), plan = scene.plan()
  for move in moves {
    from = point(F64(move.from.0), F64(move.from.1))
    move.tool.press(edit plan, from)
    move.tool.drag(edit plan, from, point(F64(move.to.0), F64(move.to.1)))
    rebuild_and_check(edit world, plan)
    for _ in 0..25 { step_and_check(edit world, hand_x: F64(move.cloud_x)) }
  }

  expect world.drains.water.entered > 0
}

// Ten seconds in which a player holds the cloud over a drain, lets go, and changes the ground.
fn play_at_random(seed: u32) -> Set<Cause> {
  var rng = random.new(seed), world = World(:bare, :dry), causes = Set<Cause>()
  var plan = random_play.any_plan(edit rng, needs_outfall: rng.below(3) == 0)
  for _ in 0..5 {
    rebuild_and_check(edit world, plan)
    hand_x: F64? = if rng.below(4) > 0 { random_play.any_cloud_x(edit rng, plan) } else { none }
    for _ in 0..2 * 60 {
      for cause in step_and_check(edit world, hand_x, weather: :dry) { causes.add(cause) }
    }

    random_play.meddle(edit rng, edit plan)
  }

  causes
}

test "the rules hold in long play on branching drains, which meets every way in and out" {
  set_time_limit(20m)
  causes =
    Set.of(List.filled_by(24, seed => u32(seed)).flat_map(seed => play_at_random(seed).keys()))
  expect [Cause.rained, :reached_canal, :dragged_down, :seeped].all(cause => causes.has(cause))
  for way in Way.all {
    expect causes.has(:blew_in(way)) and causes.has(:blew_out(way))
    expect way == :vent or (causes.has(:flowed_in(way)) and causes.has(:flowed_out(way)))
  }
}

test "the rules hold in every step of a trial" {
  set_time_limit(10m)
  easel = each(Easel(:quiet_night), Easel.solved(:old_faithful), Easel.solved(:hush_the_row))
  var (trial, world) = Trial.begin(easel.challenge(), easel.plan)
  expect_true_marks(world)
  while trial.seconds_left() > 0 {
    before = copy world.drains
    trial.step(edit world)
    check_step(before, world)
  }
}

test "sealing a flooded drain, and then digging out all the ground, breaks no rule" {
  set_time_limit(5m)
  var world = World(:cloudburst, :bursts), plan = Scene.cloudburst.plan()
  play_and_check(edit world, 6)
  Tool.fill.drag(edit plan, point(0.0, 1.0), point(143.0, 1.0))
  Tool.fill.press(edit plan, point(142.0, 34.0))
  world.rebuild(plan)
  play_and_check(edit world, 1)

  for tile in ground.all_tiles() { plan.dig(tile) }
  world.rebuild(plan)
  play_and_check(edit world, 1)
  expect world.tally().air.here > 8000
}

test "a pit that's dug in a pause, where a squeezed pocket has been filled in, leaves its lid still" {
  set_time_limit(5m)
  var world = World(:cloudburst, :bursts), plan = Scene.cloudburst.plan()
  while world.drains.mouths[32].push < 100 { world.step(:bursts, none) }
  for row in 0..2 { plan.fill(Tile { column: 32, row }) }
  world.rebuild(plan)
  plan.dig(Tile { column: 32, row: 0 })
  world.rebuild(plan)

  for _ in 0..30 {
    in_pit = world.snapshot().glows.filter(glow => glow.at.x > 128.0 and glow.at.y < 4.0)
    expect in_pit.size == 16 and in_pit.all(glow => glow.squeeze < 0.1)
    world.step(:bursts, none)
    expect world.drains.mouths[32].lift() == 0.0
  }
}
