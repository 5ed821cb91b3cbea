// The people who live on the street. Clanging lids wake them, and quiet lets them sleep again.
import ./dance { Clang }
import ./grid
import ./ground
import ./physics { step_seconds }

pub const house_count = 12
pub const house_width = grid.street_length / house_count

const earshot = 26.0
const seconds_to_settle = 25.0

// How awake each house is, from 0.0 to 1.0.
pub type Neighbors { pub readonly wakefulness: List<F64> = List.filled(house_count, 0.0) }

pub fn Neighbors.new() -> Neighbors { Neighbors {} }

pub fn Neighbors.step(edit self, clangs: [Clang]) {
  for house, edit awake in @wakefulness {
    door = (F64(house) + 0.5) * F64(house_width)
    din = clangs.sum(clang => {
      nearness = max(1.0 - (ground.mouth_of(clang.column).x - door).abs() / earshot, 0.0)
      nearness * min(clang.fall, 3.0) * 0.1
    })

    awake = (awake + din - step_seconds / seconds_to_settle).clamp(0.0, 1.0)
  }
}
