// Works out the pressure, and what it does to the two fluids. They share one pressure, which is
// whatever keeps each cell just full. Water hardly gives way, and air shrinks by Boyle's law.
import ./field { Field, face_between }
import ./grid { Cell, cell_count, rows }
import ./ground { tile_size }
import ./network { Network, Pipe }
import ./physics { air_per_cell, atmosphere, step_seconds, water_per_cell }
import ./slip { Slip }
import ./space { Opening, Space }
import ./specks { Speck }

// Specks are never spread quite evenly. Each step evens out this share of the crowding.
const evening_out = 0.1

// The share that water shrinks by for each unit of pressure. Without it, a sealed tunnel that's
// full of water would have no answer.
const water_give = 0.0003

// Under more suction than this, a fluid tears and leaves a gap.
const strongest_suction = -0.7 * atmosphere

// This much water blocks the air.
const half_full = 0.5

// Outdoors, a cell that's this full of water is part of a puddle, and has a pressure. Any less is
// rain or spray.
const pooled = 0.7

pub type Flow {
  pub readonly water: Field = Field(),
  pub readonly air: Field = Field(),
  pub readonly pressures: List<F64> = List.filled(cell_count, 0.0),
}
  claim @pressures.size == cell_count

pub fn Flow.new() -> Flow { Flow {} }

pub spec fn Flow.is_clear_of_earth(self, room: Space) -> Bool {
  every at: Cell { room.regions[at] != :earth or @pressures[at] == 0.0 }
}

// Forgets the pressure in the cells that have been filled in.
pub fn Flow.clear_earth(edit self, room: Space) {
  claim @is_clear_of_earth(room)

  for at, edit pressure in @pressures {
    if room.regions[at] == :earth { pressure = 0.0 }
  }
}

// Forgets the pressure in the drains, which would otherwise carry over to whatever is put in them.
pub fn Flow.clear_drains(edit self, room: Space) {
  for at, edit pressure in @pressures {
    if room.regions[at] == :drain { pressure = 0.0 }
  }
}

// The share of a cell that water fills. It can be a little over 1.0.
pub inline fn Flow.wetness(self, at: Cell) -> F64 { @water.counts[at] / water_per_cell }

pub inline fn Flow.is_wet(self, at: Cell) -> Bool { @wetness(at) >= half_full }

// Which cells this water blocks. A Flow only knows where the water was before it last moved.
pub fn wet_cells(room: Space, water: [Speck]) -> List<Bool> {
  field.counts_of(water, room.regions).map(count => count >= half_full * water_per_cell)
}

// How much of an opening's outside is water that's in the air's way.
pub fn Flow.puddle_at(self, room: Space, opening: Opening) -> F64 {
  is_vent = room.gate_between(opening.inside, opening.outside) == space.vent
  if is_vent { 0.0 } else { @wetness(opening.outside) }
}

pub fn Flow.is_under_puddle(self, room: Space, opening: Opening) -> Bool {
  @puddle_at(room, opening) >= half_full
}

// The room that each fluid takes up in a cell, once the pressure has squeezed it.
inline fn Flow.water_volume(self, at: Cell) -> F64 {
  @wetness(at) * (1.0 - water_give * @pressures[at])
}

inline fn Flow.air_volume(self, at: Cell) -> F64 {
  @air.counts[at] / air_per_cell / (1.0 + @pressures[at] / atmosphere)
}

// The cells whose pressure has to be found. `numbers` gives each cell's place among them, or -1.
type Unknowns { cells: List<Cell>, numbers: List<Int> }

// An open face, from the cell on its left or above it to the other. A vent bypasses that
// first cell, and joins the other straight to the open air.
type Crossing { from: Cell, to: Cell, slip: Slip, is_vent: Bool }

// Notes where the specks are, and how they're moving.
fn Flow.survey(edit self, room: Space, water: [Speck], air: [Speck]) {
  @water.gather(water, room.regions)
  @air.gather(air, room.regions)

  // A cover is one face thick, so the rain on top of it would stir the water beneath.
  for column, gate in room.mouths {
    if gate.water > 0.0 or room.plan.covers[column] == :paving { continue }
    for x in column * tile_size..(column + 1) * tile_size {
      @water.screen_from_above(grid.cell(x, 0))
    }
  }
}

pub fn Flow.solve(edit self, room: Space, water: [Speck], air: [Speck]) {
  claim @is_clear_of_earth(room)

  @survey(room, water, air)
  unknowns = @find_unknowns(room)

  var crossings = List<Crossing>()
  for at in unknowns.cells {
    @add_face(edit crossings, room, at - rows, at)
    @add_face(edit crossings, room, at - 1, at)
    if unknowns.numbers[at + rows] < 0 { @add_face(edit crossings, room, at, at + rows) }
    if unknowns.numbers[at + 1] < 0 { @add_face(edit crossings, room, at, at + 1) }
  }

  pressures = @find_pressures(unknowns, crossings)
  @pressures.fill(0.0)
  for number, at in unknowns.cells { @pressures[at] = pressures[number] }

  for crossing in crossings {
    face = face_between(crossing.from, crossing.to)
    upstream = if crossing.is_vent { 0.0 } else { @pressures[crossing.from] }
    drop = upstream - @pressures[crossing.to]
    @water.after[face] = crossing.slip.water.velocity(drop)
    @air.after[face] = crossing.slip.air.velocity(drop)
  }

  for at in unknowns.cells { @pressures[at] = max(@pressures[at], strongest_suction) }
}

// There's pressure in the drains, and wherever water lies deep outdoors.
fn Flow.find_unknowns(self, room: Space) -> Unknowns {
  claim every at in result.cells { room.regions[at] != :earth }

  var cells = List<Cell>(), numbers = List.filled(cell_count, -1)
  for at, region in room.regions {
    if region == :drain or (region == :outdoors and @wetness(at) >= pooled and grid.is_inner(at)) {
      numbers[at] = cells.size
      cells.push(at)
    }
  }

  Unknowns { cells, numbers }
}

// Lists a face if it's open, and otherwise stops the fluids there.
fn Flow.add_face(edit self, edit crossings: List<Crossing>, room: Space, from: Cell, to: Cell) {
  (face, gate) = (face_between(from, to), room.gate_between(from, to))
  if gate != space.shut {
    is_vent = gate == space.vent
    share = if is_vent { @share_at_vent(to) } else { @water_share(room, from, to) }
    slip = Slip(share, @water.before[face], @air.before[face], gate)
    crossings.push(Crossing { from, to, slip, is_vent })
    return
  }

  // Drops have to be free to leave a ceiling, or they'd hang there for good.
  is_dripping = to == from + 1 and room.regions[to] == :drain and not @is_wet(to)
  @water.after[face] = if is_dripping { max(@water.before[face], 0.0) } else { 0.0 }
  @air.after[face] = 0.0
}

// Outdoors there are no air specks, and only water is solved for. An opening carries whatever is on
// the side that had the higher pressure.
fn Flow.water_share(self, room: Space, from: Cell, to: Cell) -> F64 {
  if room.regions[from] == room.regions[to] {
    return if room.regions[from] == :drain { @share_in(from, to) } else { 1.0 }
  }

  source = if @pressures[from] > @pressures[to] { from } else { to }
  if room.regions[source] == :drain {
    @share_in(source, source)
  } else {
    min(@wetness(source), 1.0)
  }
}

// A vent sucks in nothing but air.
fn Flow.share_at_vent(self, below: Cell) -> F64 {
  if @pressures[below] < 0.0 { 0.0 } else { @share_in(below, below) }
}

// How much of what's in two cells is water. If they're both empty, they count as air.
inline fn Flow.share_in(self, a: Cell, b: Cell) -> F64 {
  water = @wetness(a) + @wetness(b)
  water / max(water + @air_volume(a) + @air_volume(b), 0.001)
}

// What flows into a cell has to flow out again, or else squeeze what's there.
fn Flow.find_pressures(self, unknowns: Unknowns, crossings: [Crossing]) -> List<F64> {
  var leaks = List<F64>(), inflows = List<F64>(), pipes = List<Pipe>()
  for at in unknowns.cells {
    give = water_give + @air_volume(at) / (atmosphere + @pressures[at])
    crowding = @water_volume(at) + @air_volume(at) - 1.0
    leaks.push(give / step_seconds)
    inflows.push((give * @pressures[at] + crowding * evening_out) / step_seconds)
  }

  for crossing in crossings {
    from = if crossing.is_vent { -1 } else { unknowns.numbers[crossing.from] }
    to = unknowns.numbers[crossing.to]
    both = crossing.slip.blend()
    if from >= 0 { inflows[from] -= both.coasting }
    if to >= 0 { inflows[to] += both.coasting }
    if from >= 0 and to >= 0 {
      pipes.push(Pipe { from, to, conductance: both.mobility })
    } else {
      leaks[max(from, to)] += both.mobility
    }
  }

  Network(leaks, pipes).pressures(inflows)
}
