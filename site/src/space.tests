// A shaft under the first column, and a tunnel from its foot.
const elbow = "G.\n##"

fn slid(room: Space, fluid: Fluid, from: Point, by: Point) -> Point {
  var speck = Speck { at: from }
  room.slide(edit speck, fluid, by)
  speck.at
}

test "a speck stops short of a wall, and slides along it" {
  end = slid(Space(Ground.from_layout(elbow)), :water, point(3.0, 1.0), point(2.0, 1.0))
  expect end == point(3.8, 2.0)
}

test "a mouth lets through just the fluids that it's open to" {
  var room = Space(Ground.from_layout(elbow))
  (below, up) = (point(2.0, 0.5), point(0.0, -1.0))
  expect slid(room, :air, below, up).y > 0.0 and slid(room, :water, below, up).y > 0.0

  room.mouths[0] = Gate { water: 0.0, air: 1.0 }
  expect slid(room, :air, below, up).y < 0.0 and slid(room, :water, below, up).y > 0.0
}

test "water leaves a quay wall only at a tunnel's floor" {
  room = Space(Ground.from_layout(elbow))
  expect slid(room, :water, point(0.5, 7.5), point(-1.0, 0.0)).x < 0.0
  expect slid(room, :water, point(0.5, 5.5), point(-1.0, 0.0)).x > 0.0
}

test "no speck slides into the earth" (moves: List<(i8, i8)>) {
  var room = Space(Ground.from_layout(elbow)), speck = Speck { at: point(2.0, 2.0) }
  room.mouths[0] = wide_open
  for (x, y) in moves {
    room.slide(edit speck, :water, point(F64(x), F64(y)) / 50.0)
    expect region_at(room.plan, speck.at) != :earth
  }
}
