// A rubber duck, which faces the way that it's going.
import shading { Quad, Rgba, Vec2, direction, sin, srgb, vec2 }
import ../snapshot { Drop }
import ./stage { Stage, segment }

const rubber = srgb(0xffe030)
const beak = srgb(0xff6820)
const ink = srgb(0x302010)

pub fn quad(duck: Drop) -> Quad { Quad.square(duck.at - vec2(0.0, 0.6), 2.2) }

pub fn color_at(stage: Stage, duck: Drop, place: Vec2) -> Rgba {
  facing: F32 = if duck.velocity.x < -2.0 { -1.0 } else { 1.0 }
  lean = (duck.velocity.y * -0.02).clamp(-0.8, 0.8) + sin(stage.time * 5.0) * 0.1
  at = ((place - duck.at + vec2(0.0, 0.4)) * vec2(facing, 1.0)).rotate(direction(lean))
  body = min(
    segment(at, vec2(-0.4, 0.0), vec2(0.35, 0.0)) - 0.65,
    segment(at, vec2(-0.7, -0.2), vec2(-1.1, -0.6)) - 0.2,
  )
  head = (at - vec2(0.45, -0.95)).length() - 0.55
  bill = segment(at, vec2(0.95, -0.85), vec2(1.3, -0.85)) - 0.17
  eye = (at - vec2(0.6, -1.08)).length() - 0.11
  outline = min(min(body, head), bill)
  color = (rubber * (0.85 - at.y * 0.2)).mix(beak, stage.cover(bill)).mix(ink, stage.cover(eye))
  ink.mix(color, stage.cover(outline)).with_alpha(stage.cover(outline - 0.1))
}
