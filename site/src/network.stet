// Solves for the pressures in a network of cells, where the flow along each pipe is in proportion
// to the difference in pressure between its ends.
//
// Water is far heavier than air and far stiffer, so a method that improves on a guess would need
// hundreds of rounds. This one is exact: it's Cholesky's, kept to the band of each row that isn't
// zero. Tunnels are narrow, so the bands are short.

pub data Pipe { from: Size, to: Size, conductance: F64 }

// The lower half of a symmetric matrix. The entry in a row and a column is at
// `offsets[row] + column`, for the columns from `firsts[row]` up to the diagonal.
pub type Network { firsts: List<Int>, offsets: List<Int>, entries: List<F64> }

// `leaks` has a conductance for each cell, to a place where the pressure is zero. Each must be
// more than zero.
pub fn Network.new(leaks: [F64], pipes: [Pipe]) -> Network {
  var firsts = List.filled_by(leaks.size, row => Int(row))
  for pipe in pipes {
    row = max(pipe.from, pipe.to)
    firsts[row] = min(firsts[row], min(pipe.from, pipe.to))
  }

  var offsets = List<Int>(), size = 0
  for row, first in firsts {
    offsets.push(size - first)
    size += row - first + 1
  }

  var entries = List.filled(size, 0.0)
  for row, leak in leaks { entries[offsets[row] + row] = leak }
  for pipe in pipes {
    entries[offsets[pipe.from] + pipe.from] += pipe.conductance
    entries[offsets[pipe.to] + pipe.to] += pipe.conductance
    entries[offsets[max(pipe.from, pipe.to)] + min(pipe.from, pipe.to)] -= pipe.conductance
  }

  var network = Network { firsts, offsets, entries }
  network.factor()
  network
}

// Replaces the matrix with a triangle that gives the matrix when multiplied by its own transpose.
fn Network.factor(edit self) {
  for row, first in @firsts {
    here = @offsets[row]
    for column in first..=row {
      above = @offsets[column]
      var rest = @entries[here + column]
      for k in max(first, @firsts[column])..column {
        rest -= @entries[here + k] * @entries[above + k]
      }

      @entries[here + column] = if column == row {
        rest.sqrt()
      } else {
        rest / @entries[above + column]
      }
    }
  }
}

// The pressures at which each cell passes on exactly what flows into it.
pub fn Network.pressures(self, take inflows: List<F64>) -> List<F64> {
  var values = inflows
  for row, first in @firsts {
    here = @offsets[row]
    var rest = values[row]
    for k in first..row { rest -= @entries[here + k] * values[k] }
    values[row] = rest / @entries[here + row]
  }

  for row, first in reverse @firsts {
    here = @offsets[row]
    pressure = values[row] / @entries[here + row]
    values[row] = pressure
    for k in first..row { values[k] -= @entries[here + k] * pressure }
  }

  values
}
