import ./ground { Ground }
import ./specks { point }

// `per_cell` specks in the middle of each cell of the drains, all with one velocity.
fn packed(room: Space, per_cell: Int, falling: F64) -> List<Speck> {
  room.drain_cells.flat_map(at => List.filled(per_cell, Speck {
    at: grid.center_of(at),
    velocity: point(0.0, falling),
  }))
}

test "in a shaft of still water, the pressure is the depth" {
  var room = Space(Ground.from_layout(".G\n.#\n.#")), flow = Flow()
  room.mouths[1] = space.wide_open
  for _ in 0..40 {
    // Still water has sunk a little, by as much as all that's below it is squeezed.
    var water = packed(room, 4, physics.gravity * step_seconds)
    for edit speck in water {
      own = grid.cell_at(speck.at) else panic("it's in the shaft")
      speck.at.y += water_give * flow.pressures[own + 1..grid.cell(grid.x_of(own), 12)].sum()
    }

    flow.solve(room, water, [])
  }

  expect (flow.pressures[grid.cell(5, 11)] - flow.pressures[grid.cell(5, 1)] - 10.0).abs() < 0.01
  expect flow.water.after[field.top_of(grid.cell(5, 6))].abs() < 0.01
}

test "twice as much air in a sealed chamber is at one atmosphere more" {
  var flow = Flow()
  room = Space(Ground.from_layout("..\n.#"))
  for _ in 0..100 { flow.solve(room, [], packed(room, 4, 0.0)) }

  expect (flow.pressures[grid.cell(5, 5)] - atmosphere).abs() < 0.01
}
