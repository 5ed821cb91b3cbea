// How a speck of water moves.
import ./flow { Flow }
import ./grid
import ./ground { Column }
import ./mouth { Mouth }
import ./physics { gravity, step_seconds }
import ./space { Space }
import ./specks { Speck }

// Water that's well above the street is spray. It falls gently, and no faster than rain.
const spray_height = 4.0
const spray_gravity = 0.6 * gravity
pub const rain_speed = 34.0

// Rain spends its speed as it lands, or it would blast a crater in the puddles.
const landing_speed = 8.0
const gutter_depth = 1.5
const gutter_speed = 18.0

// In a downpour, the rain drives water down a grate this many times as hard as gravity does.
const whirlpool = 3.5
const spout_height = 5.0

// How much of the grid's velocity a speck takes on at each step. More makes the water syrupy.
const thickness_in_drains = 0.1
const thickness_outdoors = 0.03

// Grates draw water in, and spouts throw it up, with energy that comes from nowhere. Between them
// they could pump it round through the lids for ever, so they only do that in a surge. `downhill`
// says which way the street slopes at each column, as -1.0 or 1.0. `downpour` runs from 0.0 to 1.0.
pub data Runoff { is_surging: Bool, downhill: List<F64>, downpour: F64 }

pub fn push(edit speck: Speck, flow: Flow, mouths: [Mouth], runoff: Runoff) {
  height = -speck.at.y
  speck.velocity.y = if height > spray_height {
    min(speck.velocity.y + spray_gravity * step_seconds, rain_speed)
  } else {
    speck.velocity.y + gravity * step_seconds
  }

  if height <= 0.0 { return }
  column = Column.of(ground.tiles_to(speck.at.x)) else return
  if runoff.is_surging and mouths[column].cover == :grate and height < spray_height {
    speck.velocity.x *= 0.8
    speck.velocity.y += whirlpool * runoff.downpour * gravity * step_seconds
  } else {
    run_along_street(edit speck, flow, runoff.downhill[column])
  }

  if runoff.is_surging {
    ride_spout(edit speck, mouths[column], speck.at.x - ground.mouth_of(column).x)
  }
}

fn run_along_street(edit speck: Speck, flow: Flow, downhill: F64) {
  if speck.at.y < -gutter_depth { return }
  speck.velocity.y = min(speck.velocity.y, landing_speed)

  // A deep flood takes no notice of so slight a slope.
  own = grid.cell_at(speck.at) else return
  if not flow.is_wet(own - 2) {
    speck.velocity.x += (downhill * gutter_speed - speck.velocity.x) * 0.03
  }
}

// What bursts from a mouth carries off any water that's over it, and the lid fans that out.
fn ride_spout(edit speck: Speck, mouth: Mouth, off_center: F64) {
  if mouth.spout < landing_speed { return }
  height = -speck.at.y
  if height < spout_height {
    goal = -mouth.spout * (0.7 + speck.shade * 0.3)
    speck.velocity.y += min(goal - speck.velocity.y, 0.0) * 0.3
    speck.velocity.x *= 0.75
  }

  if speck.velocity.y < 0.0 and (height - mouth.lift()).abs() < 1.0 {
    speck.velocity.x -= speck.velocity.y * off_center * 0.05
  }
}

// In the drains a speck follows the grid's current, which is what keeps the water from bunching up.
pub fn move(edit speck: Speck, flow: Flow, room: Space) {
  var heading = speck.velocity
  if grid.cell_at(speck.at) is some(own) {
    current = flow.water.current_at(room.regions, own, speck.at)
    is_inside = room.regions[own] == :drain
    thickness = if is_inside { thickness_in_drains } else { thickness_outdoors }
    speck.velocity = (speck.velocity + current.after - current.before).mix(current.after, thickness)
    heading = if is_inside { current.after } else { speck.velocity }
  }

  speck.velocity = physics.limited(speck.velocity)
  room.carry(edit speck, :water, physics.limited(heading))
}

// In a surge, the gutters lead to the nearest grate that takes the rain. Otherwise they lead to the
// nearer quay.
pub fn slopes(mouths: [Mouth], is_surging: Bool) -> List<F64> {
  columns = List.filled_by(mouths.size, column => Int(column))
  grates = columns.filter(column => is_surging and mouths[column].takes_rain())
  List.filled_by(mouths.size, column => {
    quay = if column < mouths.size / 2 { -1 } else { mouths.size }
    lowest = grates.min_by(grate => (grate - column).abs()) else quay
    if lowest < column { -1.0 } else { 1.0 }
  })
}
