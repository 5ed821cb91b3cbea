// The grid of cells that the world is measured in. x runs right from the left quay, and y runs down
// from the street. The grid covers the ground, a strip of sky over it, and a margin beside it.
import ./specks { Point, point }

pub const street_length = 144
pub const ground_depth = 36

const margin = 2
const sky_rows = 10
pub const columns = street_length + 2 * margin
pub const rows = sky_rows + ground_depth + margin
pub const cell_count = columns * rows

// Cells are numbered down each column in turn. So the cell below another is 1 further on, and the
// cell to its right is `rows` further on.
pub type Cell = Int where 0 <= it < cell_count

// The cell whose top left corner is at (x, y).
pub inline fn cell(x: Int, y: Int) -> Cell { (x + margin) * rows + y + sky_rows }

pub inline fn x_of(at: Cell) -> Int { at / rows - margin }
pub inline fn y_of(at: Cell) -> Int { at % rows - sky_rows }

pub fn center_of(at: Cell) -> Point { point(F64(x_of(at)) + 0.5, F64(y_of(at)) + 0.5) }

// The cell that a point is in. It's none in the grid's outermost cells and beyond, so any cell that
// it gives has neighbors all round.
pub inline fn cell_at(at: Point) -> Cell? {
  (x, y) = (at.x.floor().to_int_clamped(), at.y.floor().to_int_clamped())
  if -margin < x <= street_length and -sky_rows < y <= ground_depth { cell(x, y) } else { none }
}

pub inline fn neighbors(at: Cell) -> [Cell; 4] { [at - rows, at - 1, at + 1, at + rows] }

pub fn is_inner(at: Cell) -> Bool { cell_at(center_of(at)) is not none }
