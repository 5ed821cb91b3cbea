// The evening sky, and the canal that lies on both sides of the street.
import shading { Rgb, Vec2, exp, noise, saturate, sin, smoothstep, srgb, vec2 }
import ../drains
import ./stage { Stage, patch }

const zenith = srgb(0x141a3c)
const dusk = srgb(0x4a4478)
const sunset = srgb(0xf0a078)
const far_town = srgb(0x4b3f6b)
const canal = srgb(0x17496e)

const canal_level = F32(drains.canal_level)

pub fn color_at(stage: Stage, at: Vec2) -> Rgb {
  sky = afterglow(stage, at)
  town = sky.mix(far_town * (1.0 - stage.storm * 0.3), stage.cover(skyline(at)) * 0.8)
  town.mix(far_bank(stage, at), stage.cover(-at.y))
}

fn afterglow(stage: Stage, at: Vec2) -> Rgb {
  height = max(-at.y, 0.0)
  drift = vec2(at.x * 0.018 + stage.time * 0.012, at.y * 0.13)
  streaks = smoothstep(0.45, 0.85, noise(drift) * 0.7 + noise(drift * 3.1) * 0.3)
  warmth = exp(-height / (15.0 + streaks * 9.0)) * (0.55 + 0.45 * saturate(at.x / 150.0))
  clear = dusk.mix(zenith, smoothstep(12.0, 70.0, height)).mix(sunset, warmth)

  // Stars come out high up, and the sky darkens round the cloud while it rains.
  star = smoothstep(
    0.12,
    0.0,
    ((at * 0.4).map(shading.fract) - vec2(patch(at * 0.4 + 50.0), 0.5) * 0.7 - 0.15).length(),
  ) * smoothstep(0.93, 1.0, patch(at * 0.4)) * smoothstep(30.0, 55.0, height)
  gloom = stage.storm * (0.2 + 0.4 * exp(-((at.x - stage.cloud_x) / 30.0).powi(2)))
  (clear + star * 0.5) * (1.0 - gloom)
}

// The distance to the roofs of the town across the canal.
fn skyline(at: Vec2) -> F32 {
  lot = at.x / 5.0
  across = (shading.fract(lot) - 0.5).abs() * 5.0
  chance = patch(vec2(lot, 3.0))
  spire = if chance > 0.93 { 12.0 - across * 5.0 } else { 2.0 - across * 0.8 }
  -at.y - 3.0 - chance * 6.0 - spire
}

// Beside the street, the far bank's wall is seen across the water.
fn far_bank(stage: Stage, at: Vec2) -> Rgb {
  wall = far_town.mix(zenith, 0.45 + 0.4 * smoothstep(0.0, 30.0, at.y))
    * (0.75 + 0.25 * stage.bricks(at, vec2(3.0, 1.4)))
  waves = sin(at.x * 0.9 + stage.time * 2.0) * 0.12 + sin(at.x * 0.37 - stage.time * 1.3) * 0.2
  depth = at.y - canal_level + 0.6 + waves
  glints = smoothstep(0.62, 0.9, noise(vec2(at.x * 0.3 + stage.time * 0.4, at.y * 1.6)))
  water =
    canal * (0.25 + exp(-max(depth, 0.0) * 0.15) * (0.9 + glints) + 3.0 * exp(-depth.abs() * 4.0))
  wall.mix(water, stage.cover(-depth))
}
