fn dug_rows(ground: Ground, column: Column) -> List<Int> {
  all_tiles()
    .filter(tile => tile.column == column and ground.is_dug(tile))
    .map(tile => Int(tile.row))
}

test "a layout gives the tunnels and the covers" {
  ground = Ground.from_layout("GVLMH.\n#....#")
  expect ground.covers[..6] == [:grate, :vent, :lid(:light), :lid(:medium), :lid(:heavy), :paving]
  expect dug_rows(ground, 0) == [0, 1] and dug_rows(ground, 1) == [0] and dug_rows(ground, 5) == [1]
}

test "a new cover sinks a shaft to the first tunnel and no further, or else makes a pit" {
  var ground = Ground.from_layout(".\n.\n#\n.\n#")
  ground.set_cover(0, :vent)
  ground.set_cover(1, :grate)
  expect dug_rows(ground, 0) == [0, 1, 2, 4] and dug_rows(ground, 1) == [0]
  expect ground.covers[..2] == [:vent, :grate]
}

type Near = Int where 0 <= it <= 2
type Work = dig(Near, Near) | fill(Near, Near) | add_vent(Near)

test "the street is paved exactly where there's no shaft" (jobs: List<Work>) {
  var ground = Ground()
  for job in jobs {
    match job {
      :dig(column, row) => ground.dig(Tile { column, row })
      :fill(column, row) => ground.fill(Tile { column, row })
      :add_vent(column) => ground.set_cover(column, :vent)
    }
  }

  for column, cover in ground.covers {
    expect (cover == :paving) != ground.is_dug(Tile { column, row: 0 })
  }
}

test "a point is in a tile only when it's under the street and between the quays" {
  expect tile_at(point(4.0, 35.9)) == Tile { column: 1, row: 8 }
  for outside in [point(-0.1, 1.0), point(144.0, 1.0), point(1.0, -0.1), point(1.0, 36.0)] {
    expect tile_at(outside) is none
  }
}

test "a drain is sealed unless it has a grate, a vent or an outfall of its own" {
  plan = Ground.from_layout("""
    .L.L.H..L.G.L.V.L..................L
    ##.###..###.###.#..................#
    .................#..................
    """)
  expect [1, 3, 8, 12, 16, 35].map(column => plan.drain_under(column).is_sealed())
    == [false, true, false, false, true, false]
  expect plan.drain_under(3) == Ground.from_layout("...L.H\n...###")
  expect plan.drain_under(16).dug.count(is_dug => is_dug) == 2
}
