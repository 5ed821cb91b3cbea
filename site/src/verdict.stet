// What a trial has shown.
import ./challenges { Goal }
import ./dance { Score }
import ./ground { tile_size }
import ./lid { thousandths_per_cell }

const thousandths_per_tenth = tile_size * thousandths_per_cell / 10

// `figure` is the hops, the best run, or a heavy lid's greatest height in whole tenths of a tile.
pub data Verdict {
  goal: Goal,
  is_won: Bool,
  figure: Int,
  tiles_used: Int,
  hops_by_column: List<Int>,
}

pub fn Verdict.of(goal: Goal, score: Score, tiles_used: Int) -> Verdict {
  // Reaching the goal exactly wins. A tile is 4,000 of a lid's units, and a height is rounded down.
  claim match goal {
    :no_hops => result.is_won == (score.hops == 0) and result.figure == score.hops
    :heavy_lid_reaches(tiles) => result.is_won == (score.heavy_peak >= 4000 * tiles)
      and 400 * result.figure <= score.heavy_peak < 400 * (result.figure + 1)
    :in_turn(lids) =>
      result.is_won == (score.longest_run >= lids) and result.figure == score.longest_run
  }

  claim result.tiles_used == tiles_used and result.hops_by_column == score.hops_by_column

  tenths = score.heavy_peak / thousandths_per_tenth
  (figure, is_won): (Int, Bool) = match goal {
    :no_hops => (score.hops, score.hops == 0)
    :heavy_lid_reaches(tiles) => (tenths, tenths >= tiles * 10)
    :in_turn(lids) => (score.longest_run, score.longest_run >= lids)
  }

  Verdict { goal, is_won, figure, tiles_used, hops_by_column: score.hops_by_column }
}
