const cell_count = 9

type End = Int where 0 <= it < cell_count

test "every cell passes on what flows into it" (joins: List<(End, End, u8)>, given: [i8; 9]) {
  leaks = List.filled(cell_count, 0.01)
  pipes = joins
    .filter(join => join.0 != join.1)
    .map(((from, to, width)) => Pipe { from, to, conductance: F64(width) })
  inflows = List.filled_by(cell_count, at => F64(given[at]))
  pressures = Network(leaks, pipes).pressures(inflows)

  var outflows = List.filled_by(cell_count, at => pressures[at] * leaks[at])
  for pipe in pipes {
    flow = (pressures[pipe.from] - pressures[pipe.to]) * pipe.conductance
    outflows[pipe.from] += flow
    outflows[pipe.to] -= flow
  }

  for at in 0..cell_count { expect (outflows[at] - inflows[at]).abs() < 1e-6 }
}

test "a network may have no cells" { expect Network([], []).pressures([]).is_empty() }
