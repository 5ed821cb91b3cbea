// The constants of nature. Lengths are in cells, and times are in seconds. A pressure is given as
// the depth of water that would make it, and the open air has none.
import ./specks { Point, point }

pub const step_seconds = 1.0 / 60.0
pub const gravity = 60.0

// How many specks fill a cell, when they aren't squeezed.
pub const water_per_cell = 4.0
pub const air_per_cell = 2.0

// The pressure that squeezes air into half its room.
pub const atmosphere = 24.0

// Air's weight as a share of water's. Real air is lighter still, but would outrun the grid.
pub const air_density = 0.06

// Nothing moves faster than this across or down, so no speck can jump a tile in one step.
const top_speed = 110.0

pub inline fn limited(velocity: Point) -> Point {
  point(velocity.x.clamp(-top_speed, top_speed), velocity.y.clamp(-top_speed, top_speed))
}
