// Finds the air that's trapped, by searching inward from every way out.
import ./grid { Cell, cell_count, rows }

// What a cell is to the air underground. Earth and water are `blocked`. An `exit` holds air, and
// opens straight onto the sky.
pub type Passage = blocked | air | exit

pub type Passages = List<Passage> where it.size == cell_count

spec fn are_neighbors(a: Int, b: Int) -> Bool {
  b == a - 1 or b == a + 1 or b == a - rows or b == a + rows
}

spec data Route { cells: [Cell] }

// A way out goes from neighbor to neighbor, never through earth or water, and ends at an exit.
spec fn is_way_out(passages: Passages, start: Int, path: [Cell]) -> Bool {
  path.size > 0
    and path[0] == start
    and passages[path[path.size - 1]] == :exit
    and (every at in path { passages[at] != :blocked })
    and (every k in 1..path.size { are_neighbors(path[k - 1], path[k]) })
}

pub spec fn has_way_out(passages: Passages, start: Int) -> Bool {
  any route: Route { is_way_out(passages, start, route.cells) }
}

// Says of each cell whether it holds trapped air.
pub fn find_trapped(passages: Passages) -> List<Bool> {
  claim result.size == cell_count

  // Air is called trapped exactly when it has no way out, however long or winding.
  claim every at: Cell {
    result[at] == (passages[at] == :air and not has_way_out(passages, at))
  }

  var is_trapped = passages.map(passage => passage == :air), frontier = List<Cell>()
  for at in 0..cell_count {
    invariant every other in 0..at { passages[other] != :exit or frontier.has(other) }

    if passages[at] == :exit {
      prove is_way_out(passages, at, Route { cells: [at] }.cells)
      frontier.push(at)
    }
  }

  while not frontier.is_empty() {
    // The search frees no air wrongly, and misses none that's beside a cell it has finished with.
    invariant is_sound(passages, is_trapped, frontier)
    invariant every other: Cell { frontier.has(other) or is_done(passages, is_trapped, other) }

    at = frontier.pop() else break
    free(passages, edit is_trapped, edit frontier, at, at - 1)
    free(passages, edit is_trapped, edit frontier, at, at + 1)
    free(passages, edit is_trapped, edit frontier, at, at - rows)
    free(passages, edit is_trapped, edit frontier, at, at + rows)
  }

  prove every at: Cell {
    every route: Route {
      not is_way_out(passages, at, route.cells) or not is_trapped[at]
    }
  } by {
    stays_free(passages, is_trapped, at, route.cells)
  }

  is_trapped
}

// Air that's beside a cell with a way out has one too.
fn free(
  passages: Passages,
  edit is_trapped: List<Bool>,
  edit frontier: List<Cell>,
  from: Cell,
  at: Int,
) {
  proved require is_sound(passages, is_trapped, frontier)
  proved require has_way_out(passages, from) and are_neighbors(from, at)
  claim is_sound(passages, is_trapped, frontier)
  claim not (0 <= at < cell_count and is_trapped[at])
  claim every other: Cell {
    is_trapped[other] == (old is_trapped)[other] or (not is_trapped[other] and frontier.has(other))
  }

  claim every other in old frontier { frontier.has(other) }

  if 0 <= at < cell_count and is_trapped[at] {
    prove every route: Route {
      not is_way_out(passages, from, route.cells) or has_way_out(passages, at)
    } by {
      extends(passages, from, at, route.cells)
    }

    is_trapped[at] = false
    frontier.push(at)
  }
}

// Only air is still marked, and all that the search has reached has a way out.
spec fn is_sound(passages: Passages, is_trapped: [Bool], frontier: [Cell]) -> Bool {
  is_trapped.size == cell_count
    and (every at in frontier { has_way_out(passages, at) })
    and every at: Cell {
      if is_trapped[at] {
        passages[at] == :air
      } else {
        passages[at] != :air or has_way_out(passages, at)
      }
    }
}

// The search has nothing left to do from this cell.
spec fn is_done(passages: Passages, is_trapped: [Bool], at: Cell) -> Bool {
  is_trapped.size == cell_count
    and (is_trapped[at]
      or passages[at] == :blocked
      or every other: Cell { not are_neighbors(at, other) or not is_trapped[other] })
}

proof fn extends(passages: Passages, from: Cell, at: Cell, path: [Cell]) {
  require passages[at] == :air and are_neighbors(from, at)
  claim not is_way_out(passages, from, path) or has_way_out(passages, at)

  if is_way_out(passages, from, path) {
    prove is_way_out(passages, at, Route { cells: [at] + path }.cells)
  }
}

// Once the search is over, it has freed every cell of every way out.
proof fn stays_free(passages: Passages, is_trapped: [Bool], start: Cell, path: [Cell]) {
  require is_sound(passages, is_trapped, [])
  require every at: Cell { is_done(passages, is_trapped, at) }
  claim not is_way_out(passages, start, path) or not is_trapped[start]

  if path.size > 1 { stays_free(passages, is_trapped, path[1], path[1..]) }
}
