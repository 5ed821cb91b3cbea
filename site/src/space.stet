// The room that the fluids have to move in: which cells are open, and how they meet the outdoors.
import ./grid { Cell }
import ./ground { Column, Ground, Tile, tile_size, tiles_across }
import ./physics
import ./specks { Point, Speck, point }

// A speck clings where it is in any current that's slower than its fluid's `slowest`. Specks are
// too coarse ever to fill their cells evenly, so they'd otherwise jostle for good. That shakes the
// lids, and lets air creep along a ceiling for minutes, until it gets under one.
pub table Fluid | slowest: F64 {
  water         | 0.3
  air           | 2.0
}

// A speck that clings still gathers speed, so a steady push frees it. It loses this share of that
// speed in each step.
const clinging_drag = 0.02

pub type Region = earth | drain | outdoors

// How far an opening is open to each fluid, from 0.0 to 1.0.
pub data Gate { water: F64, air: F64 }

pub const shut = Gate { water: 0.0, air: 0.0 }
pub const wide_open = Gate { water: 1.0, air: 1.0 }

// A vent breathes through its cowl, so the water on the street makes no difference to it.
pub const vent = Gate { water: 0.0, air: 1.0 }

// A tunnel that reaches a quay wall drains through a barred slot, this many cells high, at its
// floor.
pub const outfall_height = 2
const outfall = Gate { water: 0.75, air: 0.2 }

pub inline fn Gate.to(self, fluid: Fluid) -> F64 {
  if fluid == :water { @water } else { @air }
}

// A face between a cell of the drains and one that's outdoors.
pub data Opening { inside: Cell, outside: Cell }

// `mouths` has a gate for each column of tiles, where it meets the street.
pub type Space {
  pub readonly plan: Ground,
  pub readonly regions: List<Region>,
  pub readonly drain_cells: List<Cell>,
  pub readonly openings: List<Opening> = [],
  pub mouths: List<Gate>,
}
  claim @regions.size == grid.cell_count
  claim every at: Cell {
    @regions[at] == region_of(@plan, grid.x_of(at), grid.y_of(at))
  }
  claim every at: Cell { @drain_cells.has(at) == (@regions[at] == :drain) }
  claim every k in 1..@drain_cells.size { @drain_cells[k - 1] < @drain_cells[k] }

pub fn Space.new(plan: Ground) -> Space {
  claim result.plan == plan and result.mouths.size == tiles_across

  regions = List.filled_by(grid.cell_count, at => region_of(plan, grid.x_of(at), grid.y_of(at)))
  var drain_cells = List<Cell>(), openings = List<Opening>()
  for inside, region in regions {
    if region != :drain { continue }
    drain_cells.push(inside)
    for outside in grid.neighbors(inside) {
      if regions[outside] == :outdoors { openings.push(Opening { inside, outside }) }
    }
  }

  Space { plan, regions, drain_cells, openings, mouths: List.filled(tiles_across, shut) }
}

pub inline fn region_at(plan: Ground, at: Point) -> Region {
  region_of(plan, at.x.floor().to_int_clamped(), at.y.floor().to_int_clamped())
}

// The region of the cell whose top left corner is at (x, y).
pub inline fn region_of(plan: Ground, x: Int, y: Int) -> Region {
  if y < 0 or x < 0 or x >= grid.street_length { return :outdoors }
  tile = Tile.of(x / tile_size, y / tile_size) else return :earth
  if plan.is_dug(tile) { :drain } else { :earth }
}

// The gate between two cells that are side by side, or one above the other.
pub inline fn Space.gate_between(self, a: Cell, b: Cell) -> Gate {
  if @regions[a] == :earth or @regions[b] == :earth { return shut }
  if @regions[a] == @regions[b] { return wide_open }
  @gate_to_outdoors(grid.x_of(a), grid.y_of(a), is_upright: (a - b).abs() == 1)
}

// The gate that's straight above or below the cell at (x, y), or else straight beside it.
fn Space.gate_to_outdoors(self, x: Int, y: Int, is_upright: Bool) -> Gate {
  if is_upright { return @mouths[x / tile_size] }
  if tile_size - y.floor_mod(tile_size) <= outfall_height { outfall } else { shut }
}

inline fn Space.lets_through(self, fluid: Fluid, from: Point, to: Point) -> Bool {
  region = region_at(@plan, to)
  if region == :earth { return false }
  if region == region_at(@plan, from) { return true }
  (x, y) = (from.x.floor().to_int_clamped(), from.y.floor().to_int_clamped())
  @gate_to_outdoors(x, y, is_upright: from.x == to.x).to(fluid) > 0.0
}

// Moves a speck along a current for one step, unless it clings. Nothing clings just under an open
// lid, since what lifted the lid has to get out, or it would lift it again and again.
pub inline fn Space.carry(self, edit speck: Speck, fluid: Fluid, current: Point) {
  if current.dot(current) < fluid.slowest * fluid.slowest and not @is_under_open_lid(speck.at) {
    speck.velocity *= 1.0 - clinging_drag
  } else {
    @slide(edit speck, fluid, current * physics.step_seconds)
  }
}

fn Space.is_under_open_lid(self, at: Point) -> Bool {
  tile = ground.tile_at(at) else return false
  tile.row == 0 and @plan.covers[tile.column] is :lid(_) and @mouths[tile.column] != shut
}

// Moves a speck by less than a tile, first across and then down. It stops short of any wall, and
// something with a `girth` keeps that much further from walls and ceilings.
pub fn Space.slide(self, edit speck: Speck, fluid: Fluid, by: Point, girth: F64 = 0.0) {
  // If specks all kept the same distance from a wall, they'd gather there in a line.
  clearance = 0.1 + speck.shade * 0.2
  reach_x = (clearance + girth) * sign(by.x)
  reach_y = if by.y < 0.0 { -clearance - girth } else { clearance }
  if @lets_through(fluid, speck.at, point(speck.at.x + by.x + reach_x, speck.at.y)) {
    speck.at.x += by.x
  } else {
    speck.at.x = next_wall(speck.at.x, by.x) - reach_x
    speck.velocity.x = 0.0
  }

  if @lets_through(fluid, speck.at, point(speck.at.x, speck.at.y + by.y + reach_y)) {
    speck.at.y += by.y
  } else {
    speck.at.y = next_wall(speck.at.y, by.y) - reach_y
    speck.velocity.y = 0.0
  }
}

inline fn sign(x: F64) -> F64 {
  if x < 0.0 { -1.0 } else { 1.0 }
}

fn next_wall(position: F64, heading: F64) -> F64 {
  F64((ground.tiles_to(position) + Int(heading >= 0.0)) * tile_size)
}
