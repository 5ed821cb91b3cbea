// Which air is shown as trapped. A pocket's haze fades in, but is gone the moment it has a way out.
import ./drains { Drains }
import ./grid { Cell, cell_count }
import ./pockets { Passages, find_trapped, has_way_out }

pub const thickest = 12

pub type Thickness = Int where 0 <= it <= thickest

pub type Haze { pub readonly cells: List<Thickness> } where cells.size == cell_count

pub fn Haze.new() -> Haze { Haze { cells: List.filled(cell_count, 0) } }

// A haze that has already faded in, as it has to if it's to be seen in a pause.
pub fn Haze.at_its_thickest(passages: Passages) -> Haze {
  var haze = Haze { cells: List.filled(cell_count, thickest) }
  haze.update(passages)
  haze
}

pub fn Haze.update(edit self, passages: Passages) {
  // A cell is hazy exactly when it holds air that has no open way out.
  claim every at: Cell {
    (@cells[at] > 0) == (passages[at] == :air and not has_way_out(passages, at))
  }

  is_trapped = find_trapped(passages)
  @cells =
    List.filled_by(cell_count, at => if is_trapped[at] { min(@cells[at] + 1, thickest) } else { 0 })
}

// How many specks of air are in pockets.
pub fn Haze.count_trapped(self, drains: Drains) -> Int {
  drains.air.all.count(speck => grid.cell_at(speck.at) is some(at) and @cells[at] > 0)
}
