import ./ground { Tile }

type Across = Int where 0 <= it < 144
type Down = Int where 0 <= it < 36

test "a stroke digs a tunnel that's joined from end to end" (
  from: (Across, Down),
  to: (Across, Down),
) {
  var plan = Ground()
  Tool.dig.drag(
    edit plan,
    point(F64(from.0) + 0.5, F64(from.1) + 0.5),
    point(F64(to.0) + 0.5, F64(to.1) + 0.5),
  )

  // A path that never doubles back and has no diagonal steps is exactly this long.
  length = (from.0 / 4 - to.0 / 4).abs() + (from.1 / 4 - to.1 / 4).abs() + 1
  expect ground.all_tiles().count(tile => plan.is_dug(tile)) == length
  expect plan.is_dug(Tile { column: from.0 / 4, row: from.1 / 4 })
  expect plan.is_dug(Tile { column: to.0 / 4, row: to.1 / 4 })
}

test "clicking a lid goes round its three weights" {
  var plan = Ground(), seen = List<Cover>()
  for _ in 0..4 {
    Tool.lid.press(edit plan, point(9.0, -1.0))
    seen.push(plan.covers[2])
  }

  expect seen == [:lid(:light), :lid(:medium), :lid(:heavy), :lid(:light)]
}

test "a tool does nothing over the canal" {
  var plan = Ground()
  tool = each(Tool.dig, Tool.lid, Tool.grate, Tool.vent)
  tool.press(edit plan, point(-2.0, 5.0))
  tool.drag(edit plan, point(150.0, 5.0), point(145.0, 50.0))
  expect plan == Ground()
}
