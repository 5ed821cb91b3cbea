// Fireworks for a win. They stay in the sky, clear of the drains.
import shading { Quad, Rgba, Vec2, direction, exp, fract, random, saturate, srgb, vec2 }
import ./stage { Stage, street_length }

const rockets = 6
const sparks_each = 48
const seconds_each = 2.4
const widest = 12.0

const colors = [srgb(0xffd050), srgb(0xff6890), srgb(0x70f0b0), srgb(0xc898ff)]

pub data Spark { at: Vec2, color: Rgba }

// Each rocket bursts again and again, in a new place along its own stretch of the street.
pub fn sparks_at(time: F32) -> List<Spark> {
  List.filled_by(rockets * sparks_each, k => {
    rocket = k / sparks_each
    clock = time / seconds_each + F32(rocket) * 0.38
    (burst, age) = (clock.floor().to_int_clamped(0, 1_000_000) * rockets + rocket, fract(clock))
    middle = vec2(
      (F32(rocket) + random(burst)) / F32(rockets) * street_length,
      -30.0 - 8.0 * random(burst + 77),
    )
    reach = widest * (1.0 - exp(-age * 6.0)) * (1.0 - 0.3 * F32(k % 3))
    Spark {
      at: middle
        + direction(F32(k) * 6.2832 / F32(sparks_each)) * reach
        + vec2(0.0, 6.0 * age * age),
      color: colors[(burst + burst / rockets) % colors.size].with_alpha(saturate(2.0 - 2.0 * age)),
    }
  })
}

pub fn Spark.quad(self) -> Quad { Quad.square(@at, 2.0) }

pub fn Spark.color_at(self, stage: Stage, at: Vec2) -> Rgba {
  distance = (at - @at).length()
  glow = 0.3 * saturate(1.0 - distance / 2.0).powi(3)
  @color.rgb().with_alpha(@color.a * max(stage.cover(distance - 0.45), glow))
}
