// In a drawing, `#` is blocked, `.` is air and `^` is an exit. The answer has `T` for trapped air.
fn with_pockets_marked(drawing: [Str]) -> List<Text> {
  var passages = List.filled(cell_count, Passage.blocked)
  for y, line in drawing {
    for x, mark in line.bytes {
      passages[grid.cell(x, y)] = match mark {
        '.' => :air
        '^' => :exit
        else => :blocked
      }
    }
  }

  is_trapped = find_trapped(passages)
  List.filled_by(drawing.size, y => {
    var line = ""
    for x, mark in drawing[y].bytes {
      line.push(if is_trapped[grid.cell(x, y)] { 'T' } else { mark })
    }

    line
  })
}

test "air with a winding way out isn't trapped, and air behind a plug is" {
  expect with_pockets_marked([
    "^#...#..",
    ".#.#.#..",
    "...#.###",
  ])
    == [
      "^#...#TT",
      ".#.#.#TT",
      "...#.###",
    ]
}

test "air can't slip out between two corners" {
  expect with_pockets_marked(["^#", "#."]) == ["^#", "#T"]
}

test "with no exit, all the air is trapped" { expect with_pockets_marked(["..#."]) == ["TT#T"] }
