// How water and air cross one face of the grid together. Each has its own velocity, so air can race
// over water or bubble up through it, but each drags on the other.
import ./physics { air_density, gravity, step_seconds }
import ./space { Gate }

// How fast the drag evens out the two velocities, for each second. It's weak for drops that fall
// through air, and strong for bubbles in water. It doubles at `gale_speed`, so a blast of air
// tears water along with it.
const grip_on_drops = 0.3
const grip_on_bubbles = 5.0
const gale_speed = 16.0

// A velocity of `coasting`, plus `mobility` for each unit that the pressure drops across the face.
pub data Response { coasting: F64, mobility: F64 }

pub inline fn Response.velocity(self, drop: F64) -> F64 { @coasting + @mobility * drop }

// `share` is how much of the face is water's.
pub data Slip { share: F64, water: Response, air: Response }

// `water` and `air` are the velocities that the fluids arrive with. The drag is taken at the end of
// the step, which keeps it stable however strong it is.
pub inline fn Slip.new(share: F64, water: F64, air: F64, gate: Gate) -> Slip {
  grip = mix(grip_on_drops, grip_on_bubbles, share * share)
    * (1.0 + (air - water).abs() / gale_speed) * step_seconds
  (on_water, on_air) = (grip * (1.0 - share), grip * share / air_density)
  water_mobility = gravity * step_seconds
  air_mobility = water_mobility / air_density

  // This is how much faster the air will be going than the water.
  lead = (air - water) / (1.0 + on_water + on_air)
  lead_mobility = (air_mobility - water_mobility) / (1.0 + on_water + on_air)
  Slip {
    share,
    water: Response {
      coasting: (water + on_water * lead) * gate.water,
      mobility: (water_mobility + on_water * lead_mobility) * gate.water,
    },
    air: Response {
      coasting: (air - on_air * lead) * gate.air,
      mobility: (air_mobility - on_air * lead_mobility) * gate.air,
    },
  }
}

// The volume that both fluids carry across.
pub inline fn Slip.blend(self) -> Response {
  Response {
    coasting: mix(@air.coasting, @water.coasting, @share),
    mobility: mix(@air.mobility, @water.mobility, @share),
  }
}

inline fn mix(a: F64, b: F64, share: F64) -> F64 { a + (b - a) * share }
