// How specks of air move, and the ways that they get into the drains. There are none outdoors.
import random { Rng }
import ./field { face_between }
import ./flow { Flow }
import ./grid { Cell }
import ./ground { Column, Ground, tile_size }
import ./mouth { Draft, Mouth }
import ./physics { air_per_cell, step_seconds, water_per_cell }
import ./space { Fluid, Opening, Space }
import ./specks { Point, Speck, Specks, point }

// The volume of air that a grate's whirlpool drags down, for each volume of water.
const gulp = 0.2

// A shut lid's seal holds against this much suction. Each unit beyond that draws in `seepage`
// specks a second. The seal lets none out.
const seal_strength = 0.5
const seepage = 24.0

// Air has too little weight to keep a velocity of its own, so it takes the grid's.
pub fn move(edit speck: Speck, flow: Flow, room: Space) {
  own = grid.cell_at(speck.at) else return
  speck.velocity = physics.limited(flow.air.current_at(room.regions, own, speck.at).after)
  room.carry(edit speck, :air, speck.velocity)
}

// A cell that has just been dug is full of air.
pub fn fill(edit air: Specks, edit rng: Rng, at: Cell) {
  claim air.entered == old air.entered + 2 and air.left == old air.left

  for offset in [point(-0.25, -0.25), point(0.25, 0.25)] {
    air.add(Speck { at: grid.center_of(at) + offset + scatter(edit rng, 0.4), shade: rng.float() })
  }
}

// Lets in the air that's blowing inward through the openings.
pub fn breathe_in(edit air: Specks, edit rng: Rng, flow: Flow, room: Space) {
  claim air.left == old air.left
  claim air.entered == old air.entered or is_blown_in(flow, room)

  for opening in room.openings {
    if room.gate_between(opening.inside, opening.outside).air <= 0.0 { continue }
    speed = inward_speed(flow, opening)
    if speed < Fluid.air.slowest or flow.is_under_puddle(room, opening) { continue }
    rate = speed * air_per_cell * (1.0 - flow.puddle_at(room, opening))
    (inside, outside) = (grid.center_of(opening.inside), grid.center_of(opening.outside))
    admit(edit air, edit rng, rate, inside, (inside - outside) * speed, width: 0.8)
  }
}

fn inward_speed(flow: Flow, opening: Opening) -> F64 {
  speed = flow.air.after[face_between(opening.inside, opening.outside)]
  if opening.inside > opening.outside { speed } else { -speed }
}

// The air is moving inward at an opening that neither a cover nor a puddle blocks.
pub spec fn is_blown_in(flow: Flow, room: Space) -> Bool {
  any opening in room.openings {
    not (room.gate_between(opening.inside, opening.outside).air <= 0.0
      or flow.is_under_puddle(room, opening)
      or inward_speed(flow, opening) <= 0.0)
  }
}

// Lets in the air that a surge drags down a grate, or that's sucked past a lid.
pub fn draw_down(
  edit air: Specks,
  edit rng: Rng,
  mouth: Mouth,
  column: Column,
  plan: Ground,
  water: Specks,
  is_surging: Bool,
) {
  // No air gets past a lid that's under water, or into a drain that isn't below the open air's
  // pressure.
  claim if mouth.cover is :lid(_) and (mouth.draft.is_under_water or mouth.draft.pressure >= 0.0) {
    air.entered == old air.entered
  }

  claim air.left == old air.left
  claim air.entered == old air.entered or is_drawn_down(mouth, is_surging)

  falling = max(-mouth.draft.water, 0.0)
  rate = match mouth.cover {
    :grate if is_surging => falling * F64(tile_size) * gulp * air_per_cell
    :lid(_) => seepage_rate(mouth.draft, column, plan, water, air)
    :grate | :vent | :paving => 0.0
  }

  below = ground.mouth_of(column) + point(0.0, 1.5)
  admit(edit air, edit rng, rate, below, point(0.0, falling), width: 2.6)
}

// Water is going down a grate in a surge, or a drain is sucking at a lid that isn't under water.
pub spec fn is_drawn_down(mouth: Mouth, is_surging: Bool) -> Bool {
  match mouth.cover {
    :grate => is_surging and not (mouth.draft.water >= 0.0)
    :lid(_) => not (mouth.draft.is_under_water or mouth.draft.pressure >= 0.0)
    :vent | :paving => false
  }
}

// Water is so stiff that a speck of air too many would throw the lid. So a sealed drain sucks in no
// more than it has room for at the open air's pressure.
fn seepage_rate(draft: Draft, column: Column, plan: Ground, water: Specks, air: Specks) -> F64 {
  rate = (-draft.pressure - seal_strength) * seepage
  if rate <= 0.0 or draft.is_under_water { return 0.0 }
  drain = plan.drain_under(column)
  if not drain.is_sealed() { return rate }

  cells = F64(drain.dug.count(is_dug => is_dug) * tile_size * tile_size)
  room = (cells - count_in(drain, water) / water_per_cell) * air_per_cell - count_in(drain, air)
  min(rate, room.floor() / step_seconds)
}

fn count_in(drain: Ground, fluid: Specks) -> F64 {
  F64(fluid.all.count(speck => space.region_at(drain, speck.at) == :drain))
}

// Adds one step's worth of specks, in a square. `rate` is how many come in a second.
fn admit(edit air: Specks, edit rng: Rng, rate: F64, center: Point, velocity: Point, width: F64) {
  if rate <= 0.0 { return }
  for _ in 0..(rate * step_seconds + rng.float()).floor().to_int_clamped() {
    air.add(Speck { at: center + scatter(edit rng, width), velocity, shade: rng.float() })
  }
}

fn scatter(edit rng: Rng, width: F64) -> Point {
  point(rng.float() - 0.5, rng.float() - 0.5) * width
}
