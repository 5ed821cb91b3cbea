// The rain cloud: where it is, and how hard it's raining.
import random
import ./grid
import ./physics { step_seconds }
import ./specks { Point, point }

pub table Weather | label: Str {
  dry             | "Dry"
  drizzle         | "Drizzle"
  bursts          | "Cloudbursts"
  deluge          | "Deluge"
}

// The y of the cloud's underside, and how far its rain reaches to each side.
pub const base = -35.0
pub const reach = 14.0

const most_drops_per_step = 11.0

// A cloudburst begins this often.
const cycle_seconds = 25.0

// `strength` runs from 0.0 to 1.0. The cloud glides toward `goal`, and pours for as long as it's
// held, whatever the weather.
pub type Cloud {
  pub readonly x: F64,
  pub readonly strength: F64 = 0.0,
  pub goal: F64,
  pub is_held: Bool = false,
  burst_seconds: F64,
  age: F64 = 0.0,
  rng: random.Rng = random.new(7),
}

pub fn Cloud.new(x: F64, burst_seconds: F64 = 13.0) -> Cloud { Cloud { x, goal: x, burst_seconds } }

// Returns where this step's raindrops start.
pub fn Cloud.step(edit self, weather: Weather) -> List<Point> {
  @age += step_seconds
  @goal = @goal.clamp(0.0, F64(grid.street_length))
  @x += (@goal - @x) * 0.15
  @strength += (@wanted_strength(weather) - @strength).clamp(-0.02, 0.04)

  var drops = List<Point>()
  for _ in 0..(@strength * most_drops_per_step + @rng.float()).floor().to_int_clamped() {
    // The rain is heaviest under the middle of the cloud.
    drops.push(point(@x + (@rng.float() - @rng.float()) * reach, base - 1.0 - @rng.float()))
  }

  drops
}

fn Cloud.wanted_strength(self, weather: Weather) -> F64 {
  if @is_held { return 1.0 }
  match weather {
    :dry => 0.0
    :drizzle => 0.15
    :bursts => if @age % cycle_seconds < @burst_seconds { 1.0 } else { 0.0 }
    :deluge => 1.0
  }
}
