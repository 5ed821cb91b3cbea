// One fluid as the grid sees it: how much of it each cell holds, and how fast it crosses each face.
// Specks lend the grid their velocities, and take them back once the pressure has changed them.
import ./grid { Cell, cell_count, rows }
import ./space { Region }
import ./specks { Point, Speck, point }

// Each cell has two faces of its own, on its left and on its top.
pub type Face = Int where 0 <= it < 2 * cell_count

pub inline fn left_of(at: Cell) -> Face { at }
pub inline fn top_of(at: Cell) -> Face { cell_count + at }

// The face between two neighbors.
pub inline fn face_between(a: Cell, b: Cell) -> Face {
  if (a - b).abs() == 1 { top_of(max(a, b)) } else { left_of(max(a, b)) }
}

// `counts` is the number of specks in each cell, where a speck is shared among its nearest four.
// `before` is the specks' mean velocity across each face, and `after` is what it should become.
pub type Field {
  pub readonly counts: List<F64> = List.filled(cell_count, 0.0),
  pub readonly before: List<F64> = List.filled(2 * cell_count, 0.0),
  pub after: List<F64> = List.filled(2 * cell_count, 0.0),
  weights: List<F64> = List.filled(2 * cell_count, 0.0),
}

pub fn Field.new() -> Field { Field {} }

// Four entries of a list that lie in a square, and how far a speck is across and down that square.
type Square { first: Int, across: F64, down: F64 }

// The square of entries nearest to an offset from the entry `own`. The offset is under one cell.
inline fn square_near(own: Int, x: F64, y: F64) -> Square {
  Square {
    first: own - (if x < 0.0 { rows } else { 0 }) - (if y < 0.0 { 1 } else { 0 }),
    across: if x < 0.0 { x + 1.0 } else { x },
    down: if y < 0.0 { y + 1.0 } else { y },
  }
}

inline fn Square.add(self, edit values: [F64], amount: F64) {
  (left, right) = (amount * (1.0 - @across), amount * @across)
  values[@first] += left * (1.0 - @down)
  values[@first + 1] += left * @down
  values[@first + rows] += right * (1.0 - @down)
  values[@first + rows + 1] += right * @down
}

inline fn Square.mean(self, values: [F64]) -> F64 {
  left = values[@first] * (1.0 - @down) + values[@first + 1] * @down
  right = values[@first + rows] * (1.0 - @down) + values[@first + rows + 1] * @down
  left * (1.0 - @across) + right * @across
}

// The cells, the left faces and the top faces that a speck touches.
type Footprint { cells: Square, lefts: Square, tops: Square }

// Beside a wall, a speck counts as being in the middle of its cell. That keeps its weight out of
// the earth, and lets it slip along the wall.
inline fn footprint(regions: [Region], own: Cell, at: Point) -> Footprint {
  (x, y) = (at.x - at.x.floor(), at.y - at.y.floor())
  beside = if x < 0.5 { own - rows } else { own + rows }
  over_or_under = if y < 0.5 { own - 1 } else { own + 1 }
  off_x = if regions[beside] == regions[own] { x - 0.5 } else { 0.0 }
  off_y = if regions[over_or_under] == regions[own] { y - 0.5 } else { 0.0 }
  Footprint {
    cells: square_near(own, off_x, off_y),
    lefts: square_near(left_of(own), x, off_y),
    tops: square_near(top_of(own), off_x, y),
  }
}

// Just the `counts` that `gather` would find.
pub fn counts_of(all: [Speck], regions: [Region]) -> List<F64> {
  var counts = List.filled(cell_count, 0.0)
  for speck in all {
    own = grid.cell_at(speck.at) else continue
    footprint(regions, own, speck.at).cells.add(edit counts, 1.0)
  }

  counts
}

pub fn Field.gather(edit self, all: [Speck], regions: [Region]) {
  @counts.fill(0.0)
  @before.fill(0.0)
  @weights.fill(0.0)
  for speck in all {
    own = grid.cell_at(speck.at) else continue
    near = footprint(regions, own, speck.at)
    near.cells.add(edit @counts, 1.0)
    near.lefts.add(edit @weights, 1.0)
    near.lefts.add(edit @before, speck.velocity.x)
    near.tops.add(edit @weights, 1.0)
    near.tops.add(edit @before, speck.velocity.y)
  }

  for face, weight in @weights {
    if weight > 0.0 { @before[face] /= weight }
  }

  @after.copy_from(@before)
}

// Makes a cell's top face take after the one below it, and so forget the specks that are above it.
pub fn Field.screen_from_above(edit self, at: Cell) {
  @before[top_of(at)] = @before[top_of(at + 1)]
}

// The fluid's velocity at one place, before the pressure acted and after.
pub data Current { before: Point, after: Point }

pub inline fn Field.current_at(self, regions: [Region], own: Cell, at: Point) -> Current {
  near = footprint(regions, own, at)
  Current {
    before: point(near.lefts.mean(@before), near.tops.mean(@before)),
    after: point(near.lefts.mean(@after), near.tops.mean(@after)),
  }
}
