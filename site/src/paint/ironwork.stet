// Lids, grates and vents.
import shading {
  Quad, Rgb, Rgba, Vec2, abs, cos, direction, fract, saturate, sin, smoothstep, sqrt, srgb, step,
  vec2,
}
import ../snapshot { Fitting }
import ./stage { Stage, box }

const iron = srgb(0x8890a4)
const verdigris = srgb(0x58c8a0)
const brass = srgb(0xd0a050)
const rust = srgb(0xc8604c)
const slot = srgb(0x10101c)
const strain = srgb(0xffd050)
const overload = srgb(0xfff8e8)

const lid_radius: F32 = 2.6

pub fn quad(fitting: Fitting) -> Quad { Quad.square(vec2(fitting.x, -fitting.lift - 1.5), 4.5) }

pub fn color_at(stage: Stage, fitting: Fitting, place: Vec2) -> Rgba {
  at = place - vec2(fitting.x, -fitting.lift)
  match fitting.kind {
    :grate => grate(stage, at)
    :vent => vent(stage, fitting, at)
    :light_lid => lid(stage, fitting, at, brass, 0.42)
    :medium_lid => lid(stage, fitting, at, iron * 1.3, 0.58)
    :heavy_lid => lid(stage, fitting, at, rust, 0.78)
  }
}

fn grate(stage: Stage, at: Vec2) -> Rgba {
  frame = box(at - vec2(0.0, 0.3), vec2(2.5, 0.55)) - 0.1
  gaps = box(vec2((fract(at.x / 0.8 + 0.5) - 0.5) * 0.8, at.y - 0.35), vec2(0.12, 0.3)) - 0.1
  (iron * (1.2 - at.y * 0.8)).with_alpha(stage.cover(max(frame, -max(gaps, abs(at.x) - 2.0))))
}

// A copper stack, with a cowl that whirls as the air goes through it.
fn vent(stage: Stage, fitting: Fitting, at: Vec2) -> Rgba {
  base = box(at - vec2(0.0, 0.1), vec2(2.4, 0.3)) - 0.15
  stack = box(at + vec2(0.0, 1.5), vec2(0.6 + 0.9 * smoothstep(-1.3, 0.0, at.y), 1.5))
  from_cowl = (at + vec2(0.0, 3.8)) / vec2(1.45, 1.2)
  around = (from_cowl.x / sqrt(max(1.0 - from_cowl.y.powi(2), 0.05))).clamp(-1.0, 1.0).asin()
  vanes = 0.3 + smoothstep(-0.6, 0.2, sin(around * 7.0 + fitting.whirl))
  cowl = (from_cowl.length() - 1.0) * 1.2
  shine = (0.85 - at.x * 0.22) * (if cowl < 0.0 { vanes } else { 0.8 })
  (verdigris * shine).with_alpha(stage.cover(min(min(base, stack), cowl)))
}

// A lid is a thick disc. In the air it wobbles like a spun coin, and shows its face.
fn lid(stage: Stage, fitting: Fitting, place: Vec2, metal: Rgb, half_thickness: F32) -> Rgba {
  beat = stage.time * 11.0 + fitting.x
  freedom = 1.0 - shading.exp(-fitting.lift * 0.45)
  at = (place + vec2(0.0, half_thickness - 0.3)).rotate(direction(sin(beat) * freedom * 0.5))
  pitch = freedom * (0.55 + 0.45 * cos(beat))
  rim = half_thickness * cos(pitch)

  // The face is the top end of a cylinder, and the edge is the band that's left.
  bulge = sqrt(saturate(1.0 - (at.x / lid_radius).powi(2))) * lid_radius * sin(pitch)
  outline = box(at, vec2(lid_radius, rim + bulge) - 0.15) - 0.15
  on_face = vec2(at.x, (at.y + rim) / max(sin(pitch), 0.01)) / lid_radius
  color = edge(stage, fitting, vec2(at.x, at.y - bulge), metal, rim)
    .mix(face(on_face, metal), stage.cover(abs(at.y + rim) - bulge) * step(0.02, pitch))
  slot.mix(color, stage.cover(outline)).with_alpha(stage.cover(outline - 0.12))
}

// A strip in the lid's edge lights up from the middle, and is full when the push equals the weight.
fn edge(stage: Stage, fitting: Fitting, at: Vec2, metal: Rgb, rim: F32) -> Rgb {
  gauge = stage.cover(box(at, vec2(1.8, 0.06)) - 0.12)
  light = slot.mix(
    strain.mix(overload, step(1.0, fitting.load)),
    stage.cover(abs(at.x) - fitting.load * 1.9) * step(0.03, fitting.load),
  )
  (metal * (0.75 - 0.35 * at.y / rim - at.x * 0.06)).mix(light, gauge)
}

// A waffle pattern inside a rim.
fn face(at: Vec2, metal: Rgb) -> Rgb {
  studs = smoothstep(-0.2, 0.2, cos((at.x + at.y) * 7.0) * cos((at.x - at.y) * 7.0))
  metal * (0.35 + 0.65 * (if at.length() < 0.72 { studs } else { step(0.82, at.length()) }))
}
