// Water, air and the haze that marks a pocket.
import gpu
import graphics { Fragment, RenderPass }
import shading { Quad, Rgb, Rgba, Vec2, rgba, saturate, smoothstep, srgb, vec2 }
import ../snapshot { Bubble, Drop, Glow, Wisp }
import ./stage { Stage }

const deep_water = srgb(0x1560b8)
const quick_water = srgb(0x2fb0e8)
const foam = srgb(0xd8f4ff)
const free_air = srgb(0xb8c8d8)
const trapped_air = srgb(0xffb030)
const squeezed_air = srgb(0xff5a28)

// A quad that's stretched along the way that a speck moves in this many seconds.
fn streak(at: Vec2, velocity: Vec2, radius: F32, seconds: F32) -> Quad {
  heading = (velocity + vec2(0.0, 0.001)).normalize_or_zero()
  Quad {
    center: at,
    across: heading * (radius + velocity.length() * seconds),
    down: heading.perpendicular() * radius,
  }
}

// How far a pixel is from the middle of its quad, where 1.0 reaches the sides.
fn off_center(pixel: Fragment) -> F32 { (pixel.uv * 2.0 - 1.0).length() }

// Adds up a soft blob for each speck. Red is how dense the water is, and green is that times its
// speed.
pub fn draw_density(edit pass: RenderPass, water: gpu.Buffer<Drop>) {
  pass.draw_quads(
    water,
    :sum,
    drop => streak(drop.at, drop.velocity, blob_radius(drop), 0.008),
    (pixel, drop) => {
      // Rain is too fine to run together.
      fineness = smoothstep(24.0, 33.0, drop.velocity.y) * smoothstep(0.0, -3.0, drop.at.y)
      blob = saturate(1.0 - off_center(pixel).powi(2)).powi(2) * (1.0 - fineness * 0.9)
      rgba(blob, blob * drop.velocity.length(), 0.0, 0.0)
    },
  )
}

// Water that's thrown high breaks up into drops of all sizes.
fn blob_radius(drop: Drop) -> F32 { 1.05 - airiness(drop.at) * (0.55 - drop.shade * 0.5) }

fn airiness(at: Vec2) -> F32 { smoothstep(-3.0, -14.0, at.y) }

// The body of the water, from a pixel of the density. It's paler where it's fast or thin, and in
// the street it lets the houses show through.
pub fn water_color(sums: Rgba, at: Vec2) -> Rgba {
  speed = sums.g / max(sums.r, 0.01)
  calm =
    (deep_water * (1.0 - saturate(at.y / 90.0))).mix(quick_water, smoothstep(0.0, -3.0, at.y) * 0.3)
  body = calm.mix(quick_water, max(smoothstep(4.0, 50.0, speed), airiness(at) * 0.7))
  thinness = smoothstep(2.0 + airiness(at) * 1.6, 0.9, sums.r)
  froth = thinness * (0.45 + max(smoothstep(5.0, 40.0, speed), airiness(at)) * 0.45)
  body.mix(foam, froth)
    .with_alpha(smoothstep(0.7, 0.95, sums.r) * (if at.y < 0.0 { 0.8 } else { 0.9 }))
}

pub fn draw_water_specks(edit pass: RenderPass, stage: Stage, water: gpu.Buffer<Drop>) {
  pass.draw_quads(
    water,
    :alpha,
    drop => streak(
      drop.at,
      drop.velocity,
      max(0.13, stage.pixel),
      if drop.at.y < -3.0 { 0.024 } else { 0.008 },
    ),
    (pixel, drop) => {
      glint = if drop.at.y < -3.0 {
        0.35 + drop.shade * 0.45
      } else {
        0.08 + drop.shade.powi(4) * 0.5
      }

      quick_water.mix(foam, 0.6).with_alpha(smoothstep(1.0, 0.3, off_center(pixel)) * glint)
    },
  )
}

fn pocket_color(squeezed: F32) -> Rgb { trapped_air.mix(squeezed_air, squeezed) }

// An air speck is a little ring, which shrinks as it's squeezed.
pub fn draw_air_specks(edit pass: RenderPass, air: gpu.Buffer<Bubble>) {
  pass.draw_quads(
    air,
    :alpha,
    bubble => streak(
      bubble.at,
      bubble.velocity,
      (0.19 + bubble.shade * 0.08 + bubble.haze * 0.05) * (1.0 - bubble.squeeze * 0.3),
      0.004,
    ),
    (pixel, bubble) => {
      from_middle = off_center(pixel)
      ring = smoothstep(1.0, 0.7, from_middle) * (0.4 + 0.6 * smoothstep(0.3, 0.7, from_middle))
      color = free_air.mix(pocket_color(bubble.squeeze * 0.5) + 0.15, bubble.haze)
      color.with_alpha(ring * (0.4 + bubble.haze * 0.55))
    },
  )
}

// Each hazy cell gets a tent of light, and those of neighbors add up to an even glow.
pub fn draw_haze(edit pass: RenderPass, glows: [Glow]) {
  pass.draw_quads(
    gpu.Buffer.of(glows),
    :add,
    glow => Quad.square(glow.at, 1.0),
    (pixel, glow) => {
      nearness = vec2(1.0, 1.0) - (pixel.uv * 2.0 - 1.0).abs()
      pocket_color(glow.squeeze)
        .with_alpha(nearness.x * nearness.y * glow.haze * (0.14 + glow.squeeze * 0.5))
    },
  )
}

pub fn draw_mist(edit pass: RenderPass, mist: [Wisp]) {
  pass.draw_quads(
    gpu.Buffer.of(mist),
    :alpha,
    wisp => Quad.square(wisp.at, 0.5 + wisp.age * (1.4 + wisp.shade * 1.6)),
    (pixel, wisp) => {
      foam.with_alpha(smoothstep(1.0, 0.2, off_center(pixel)) * (1.0 - wisp.age).powi(3) * 0.16)
    },
  )
}
