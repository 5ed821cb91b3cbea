// The top of a shaft: its cover, and the push that a lid there feels.
import ./field { top_of }
import ./flow { Flow }
import ./grid
import ./ground { Column, Cover, tile_size }
import ./lid { Lid, Push }
import ./physics { air_density, gravity, step_seconds }
import ./space { Gate }

// The force on a lid from one unit of pressure.
const kilograms_per_pressure = 10.0

// A lid sits in a frame, so nothing gets out until it has risen a little. These are in cells.
const frame_depth = 0.1
const fully_open = 0.8

// Once a lid is off its seat, the pressure gets under its whole rim, as it does in a safety valve.
// That's why a lid pops and doesn't just leak.
const rim_leverage = 2.8

// A mouth is narrower than its shaft, so a jet leaves it this much faster than it climbed.
const nozzle = 2.6
const fastest_spout = 56.0

// A jet of air has spread out by this height. A geyser goes further, the faster it is.
const air_reach = 3.0
const shortest_geyser = 5.0

// A geyser dies down over a moment. This much of its speed is left after each step.
const lingering = 0.92

// A mouth is full to the brim when water has this share of it. That water is going nowhere unless
// it sinks faster than this, in cells a second.
const brim_full = 0.7
const slowest_sinking = 2.0

// What's crossing a mouth. `pressure` is that of the drain just below it, and `overhead` is that of
// the water on top. `air` and `water` are how fast each fluid is rising, scaled by its share of the
// mouth. `wetness` is water's share.
pub data Draft {
  pressure: F64 = 0.0,
  overhead: F64 = 0.0,
  is_under_water: Bool = false,
  air: F64 = 0.0,
  water: F64 = 0.0,
  wetness: F64 = 0.0,
}

pub fn Draft.at(flow: Flow, column: Column) -> Draft {
  // The pressure is the mean of the four cells beneath, and one wet cell on top is enough to put a
  // lid under water.
  claim identical(
    result.pressure,
    0.0
      + quarter_of_pressure(flow, column, 0)
      + quarter_of_pressure(flow, column, 1)
      + quarter_of_pressure(flow, column, 2)
      + quarter_of_pressure(flow, column, 3),
  )
  claim result.is_under_water
    == any across in 0..4 { flow.wetness(grid.cell(column * 4 + across, -1)) >= 0.5 }

  var draft = Draft {}
  for across in 0..tile_size {
    below = grid.cell(column * tile_size + across, 0)
    wet = min(flow.wetness(below), 1.0)
    draft.wetness += wet / F64(tile_size)
    draft.pressure += flow.pressures[below] / F64(tile_size)
    draft.overhead += flow.pressures[below - 1] / F64(tile_size)
    if flow.is_wet(below - 1) { draft.is_under_water = true }
    draft.air -= flow.air.after[top_of(below)] * (1.0 - wet) / F64(tile_size)
    draft.water -= flow.water.after[top_of(below)] * wet / F64(tile_size)
  }

  draft
}

spec fn quarter_of_pressure(flow: Flow, column: Column, across: Int) -> F64 {
  require 0 <= across < 4

  flow.pressures[grid.cell(column * 4 + across, 0)] / 4.0
}

// Water on top of a lid weighs it down. It can't pull it up, however it sloshes.
fn Draft.net_pressure(self) -> F64 { @pressure - max(@overhead, 0.0) }

// The pressure that it would take to stop a jet of water that's climbing a shaft at this speed.
fn ram_pressure(speed: F64) -> F64 {
  jet = max(speed, 0.0) * nozzle
  jet * jet / gravity
}

// `spout` is how fast a geyser leaves the mouth. `breath` is how far the air has moved out through
// it in all.
pub type Mouth {
  pub readonly cover: Cover,
  pub readonly lid: Lid?,
  pub readonly push: Push = 0,
  pub readonly draft: Draft = Draft {},
  pub readonly spout: F64 = 0.0,
  pub readonly breath: F64 = 0.0,
}
  // There's a lid just where the player set one, and it has the weight that they chose.
  claim if @lid is some(iron) { @cover == :lid(iron.weight) } else { @cover is not :lid(_) }

pub fn Mouth.new(cover: Cover) -> Mouth {
  Mouth { cover, lid: if cover is :lid(weight) { Lid(weight) } else { none } }
}

// How high the lid is, in cells.
pub fn Mouth.lift(self) -> F64 { F64(@lid?.height else 0) / F64(lid.thousandths_per_cell) }

// A grate takes the rain unless it's full to the brim with water that's going nowhere.
pub fn Mouth.takes_rain(self) -> Bool {
  @cover == :grate and (@draft.wetness < brim_full or @draft.water < -slowest_sinking)
}

pub fn Mouth.gate(self) -> Gate {
  claim (result.air > 0.0) == @is_open()
  claim (result.water > 0.0) == (@is_open() and @cover != :vent)
  claim (result == space.vent) == (@cover == :vent)

  gap = ((@lift() - frame_depth) / (fully_open - frame_depth)).clamp(0.0, 1.0)
  match @cover {
    :paving => space.shut
    :grate => space.wide_open
    :vent => space.vent
    :lid(_) => Gate { water: gap, air: gap }
  }
}

// A lid is open once it's more than a tenth of a cell off its seat.
pub spec fn Mouth.is_open(self) -> Bool {
  @cover is :grate | :vent or (@lid is some(iron) and iron.height > 100)
}

// Nothing pushes or spouts any more, though a raised lid has still to fall.
pub fn Mouth.calm(edit self) { (@push, @draft, @spout) = (0, Draft {}, 0.0) }

pub fn Mouth.step(edit self, draft: Draft) {
  claim @cover == old @cover and identical(@draft, draft)
  claim moved_by_the_rules(old self, self)

  @draft = draft
  @breath += draft.air * step_seconds
  if @cover != :vent {
    @spout = (draft.air + draft.water * nozzle).clamp(@spout * lingering, fastest_spout)
  }

  @push = @feel_push(draft)
  if edit @lid is some(iron) { iron.step(@push) }
}

// The most that a draft can push with, in whole kilograms: its pressure on the lid and its rim, and
// each jet's density times the square of its speed in the nozzle.
spec fn full_force(draft: Draft) -> Int {
  (air, water) = (max(draft.air, 0.0) * 2.6, max(draft.water, 0.0) * 2.6)
  (draft.pressure * 28.0).to_int_clamped(0, 100_000)
    + (air * air / 60.0 * 0.06 * 10.0).to_int_clamped(0, 100_000)
    + (water * water / 60.0 * 10.0).to_int_clamped(0, 100_000)
}

pub spec fn moved_by_the_rules(before: Mouth, after: Mouth) -> Bool {
  iron = before.lid else return after.lid is none
  moved = after.lid else return false

  // A push that outweighs a shut lid lifts it, and one that it outweighs lets a raised lid sink.
  if iron.height == 0 and after.push > iron.weight.kilograms and moved.height == 0 { return false }
  if iron.height > 0 and after.push < iron.weight.kilograms { return moved.height < iron.height }
  if moved.height <= iron.height { return true }

  // `push` is what the page shows, and a lid rises only if that's more than it weighs.
  if after.push <= iron.weight.kilograms { return false }

  // Whatever is on top of it, it leaves its seat only if the drain alone could have lifted it.
  if iron.height == 0 {
    return after.draft.pressure * 10.0 > F64(iron.weight.kilograms)
  }

  // What's pushing it now has to outweigh it, whatever has pushed it before.
  full_force(after.draft) > iron.weight.kilograms
}

fn Mouth.feel_push(self, draft: Draft) -> Push {
  claim if @lid is some(iron) and result > iron.weight.kilograms {
    if iron.height == 0 {
      draft.pressure * 10.0 > F64(iron.weight.kilograms)
    } else {
      result <= full_force(draft)
    }
  }

  if @lift() == 0.0 { return push_of(draft.net_pressure()) }

  // A lid that's on its way down gets no help from its rim, so it slams shut and has to pop again.
  rim = if (@lid?.speed else 0) > 0 { @faded(draft.push_under_rim(), fully_open) } else { 0 }
  air = @faded(push_of(ram_pressure(draft.air) * air_density), air_reach)
  geyser_reach = shortest_geyser + @spout.powi(2) / (2.0 * gravity)
  water = @faded(push_of(ram_pressure(draft.water)), geyser_reach)
  min(rim + air + water, lid.strongest_push)
}

fn push_of(pressure: F64) -> Push {
  (pressure * kilograms_per_pressure).to_int_clamped(-lid.strongest_push, lid.strongest_push)
}

fn Draft.push_under_rim(self) -> Push {
  claim result <= (@pressure * 28.0).to_int_clamped(0, 100_000)

  (@net_pressure() * (rim_leverage * kilograms_per_pressure)).to_int_clamped(0, lid.strongest_push)
}

// What a raised lid feels of a push that fades to nothing at the height of `reach`.
fn Mouth.faded(self, push: Push, reach: F64) -> Push {
  claim 0 <= result <= max(push, 0)

  (F64(push) * (1.0 - @lift() / reach)).to_int_clamped(0, max(push, 0))
}
