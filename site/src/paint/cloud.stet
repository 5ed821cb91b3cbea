// The rain cloud, which darkens and screws up its face as it pours.
import shading { Quad, Rgb, Rgba, Vec2, abs, mix, random, saturate, sin, smoothstep, srgb, vec2 }
import ../cloud as weather
import ./stage { Stage, segment }

const fair = srgb(0xd8d4ec)
const stormy = srgb(0x6870a0)
const underglow = srgb(0xf0a890)
const ink = srgb(0x20203c)

const billows = 13

fn center(stage: Stage) -> Vec2 {
  vec2(stage.cloud_x, F32(weather.base) - 3.5 + sin(stage.time * 0.9) * 0.3)
}

pub fn quad(stage: Stage) -> Quad {
  Quad.rectangle(center(stage) - vec2(0.0, 1.5), vec2(42.0, 22.0), 0.0)
}

// The cloud is a heap of balls, each lit from above. Those at the bottom are in front.
pub fn color_at(stage: Stage, place: Vec2) -> Rgba {
  at = (place - center(stage)) / (0.92 + stage.storm * 0.08)
  var color = ink, coverage: F32 = 0.0
  for k in 0..billows {
    (middle, radius) = billow(k, stage.time)
    inside = stage.cover((at - middle).length() - radius)
    slope = (at - middle) / radius
    lit = fair.mix(stormy, stage.storm) * (0.78 - slope.y * 0.16 + slope.x * 0.05 - at.y * 0.035)
    color = color.mix(
      lit + underglow * smoothstep(0.3, 1.3, slope.y + slope.x * 0.4) * 0.12,
      if coverage == 0.0 { 1.0 } else { inside },
    )
    coverage = max(coverage, inside)
  }

  color.mix(ink, stage.cover(face(stage, at) - 0.2)).with_alpha(coverage)
}

// There are five in the back row, and the rest are in the front one.
fn billow(k: Int, time: F32) -> (Vec2, F32) {
  is_back = k < 5
  across = if is_back { (F32(k) - 2.0) * 4.6 } else { (F32(k) - 8.5) * 3.9 }
  fullness = 1.0 - (across / 17.0).powi(2)
  radius = (if is_back { 5.2 } else { 4.0 }) * (0.45 + fullness * 0.55)
    + random(k) * 0.7
    + sin(time * 1.3 + F32(k) * 2.0) * 0.18
  (vec2(across, if is_back { 2.6 - fullness * 6.4 } else { 1.0 }), radius)
}

// The distance to the lines of its eyes and its mouth.
fn face(stage: Stage, at: Vec2) -> F32 {
  eye = vec2(abs(at.x) - 2.6, at.y + 0.2)
  closed = max(abs((eye + vec2(0.0, 0.5)).length() - 0.9), -eye.y - 0.3)
  screwed = segment(vec2(eye.x, abs(eye.y)), vec2(-0.7, 0.0), vec2(0.7, 0.6))
  smile = max(abs((at - vec2(0.0, 0.6)).length() - 1.1), 1.3 - at.y)
  open = ((at - vec2(0.0, 1.8)) * vec2(1.0, 0.8)).length() - 0.5
  effort = saturate(stage.storm * 8.0 - 3.0)
  min(mix(closed, screwed, effort), mix(smile, open, effort))
}
