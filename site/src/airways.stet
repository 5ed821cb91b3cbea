// Makes the map of where air can go: which cells hold it, and which of those open onto the sky.
import ./drains { Drains }
import ./flow
import ./grid { Cell, cell_count, rows }
import ./pockets { Passage, Passages, has_way_out }
import ./space { Space }
import ./specks { Speck }

// The cell holds air, and no path through air leads from it to the sky.
pub spec fn is_trapped(drains: Drains, at: Cell) -> Bool {
  passages_of(drains)[at] == :air and not has_way_out(passages_of(drains), at)
}

pub spec fn is_in_pocket(drains: Drains, speck: Speck) -> Bool {
  grid.cell_at(speck.at) is some(at) and is_trapped(drains, at)
}

// The map, for the water as it lies now.
pub fn passages_of(drains: Drains) -> Passages {
  claim every at: Cell {
    result[at] == passage_by_the_rules(drains, flow.wet_cells(drains.room, drains.water.all), at)
  }

  passages_through(drains, flow.wet_cells(drains.room, drains.water.all))
}

fn passages_through(drains: Drains, is_wet: [Bool]) -> Passages {
  require is_wet.size == cell_count
  claim every at: Cell { result[at] == passage_by_the_rules(drains, is_wet, at) }

  // No water on the street blocks a vent, however deep it is.
  claim every at: Cell {
    if is_under_vent(drains, at) and not is_wet[at] { result[at] == :exit }
  }

  List.filled_by(cell_count, at => passage_at(drains.room, is_wet, at))
}

fn passage_at(room: Space, is_wet: [Bool], at: Cell) -> Passage {
  if room.regions[at] != :drain or is_wet[at] { return :blocked }
  if leads_out(room, is_wet, at, at - 1)
      or leads_out(room, is_wet, at, at - rows)
      or leads_out(room, is_wet, at, at + rows) {
    :exit
  } else {
    :air
  }
}

fn leads_out(room: Space, is_wet: [Bool], inside: Cell, outside: Cell) -> Bool {
  if room.regions[outside] != :outdoors { return false }
  gate = room.gate_between(inside, outside)
  gate == space.vent or (gate.air > 0.0 and not is_wet[outside])
}

// README.md's rule, in terms of the tiles and covers that the player sees.
spec fn passage_by_the_rules(drains: Drains, is_wet: [Bool], at: Cell) -> Passage {
  (x, y) = (grid.x_of(at), grid.y_of(at))
  if not is_dug(drains, x, y) or is_wet[at] { return :blocked }
  has_open_mouth = y == 0 and drains.mouths[x / 4].is_open() and not is_wet[at - 1]
  has_open_outfall =
    y % 4 >= 2 and ((x == 0 and not is_wet[at - rows]) or (x == 143 and not is_wet[at + rows]))
  if is_under_vent(drains, at) or has_open_mouth or has_open_outfall { :exit } else { :air }
}

spec fn is_dug(drains: Drains, x: Int, y: Int) -> Bool {
  0 <= x < 144 and 0 <= y < 36 and drains.room.plan.dug[y / 4 * 36 + x / 4]
}

spec fn is_under_vent(drains: Drains, at: Cell) -> Bool {
  (x, y) = (grid.x_of(at), grid.y_of(at))
  y == 0 and is_dug(drains, x, y) and drains.room.plan.covers[x / 4] == :vent
}
