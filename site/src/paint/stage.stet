// What every shader knows about the frame, and the shapes that they cut out.
import shading { Vec2, random, saturate, vec2 }
import ../grid

pub const street_length = F32(grid.street_length)

// `pixel` is the width of one pixel, in cells. `storm` runs from 0.0 to 1.0.
pub data Stage { pixel: F32, time: F32, storm: F32, cloud_x: F32 }

// How much of a pixel a shape covers, given the distance to its edge, which is negative inside it.
pub fn Stage.cover(self, distance: F32) -> F32 { saturate(0.5 - distance / @pixel) }

// The distance to a rectangle, from a point that's measured from its center.
pub fn box(at: Vec2, half_size: Vec2) -> F32 {
  beyond = at.abs() - half_size
  beyond.max(Vec2.zero()).length() + min(max(beyond.x, beyond.y), 0.0)
}

pub fn segment(at: Vec2, start: Vec2, end: Vec2) -> F32 {
  along = saturate((at - start).dot(end - start) / (end - start).length_squared())
  (at - start.mix(end, along)).length()
}

// A number from 0.0 to 1.0 that's the same all over each square of a unit grid.
pub fn patch(at: Vec2) -> F32 {
  random(at.x.floor().to_int_clamped(-9999, 9999) + at.y.floor().to_int_clamped(-9999, 9999) * 7919)
}

// Courses of bricks of this size. It's 0.0 in the mortar, and from 0.6 to 1.0 on a brick.
pub fn Stage.bricks(self, at: Vec2, size: Vec2) -> F32 {
  course = at / size + vec2((at.y / size.y).floor() * 0.5, 0.0)
  inside = (course.map(shading.fract) - 0.5) * size
  @cover(box(inside, size * 0.5 - 0.14) - 0.08) * (0.6 + 0.4 * patch(course))
}
