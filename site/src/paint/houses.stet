// The row of gabled houses behind the street, and the lamps between them.
import shading {
  Quad, Rgb, Rgba, Vec2, abs, exp, fract, random, saturate, smoothstep, srgb, step, vec2,
}
import ../neighbors
import ./stage { Stage, box, patch }

const paints: [Rgb; 5] = [
  srgb(0x5a3448), srgb(0x303c5c), srgb(0x64443f), srgb(0x2e4650), srgb(0x44345a),
]

const trim = srgb(0x9088a4)
const dark_glass = srgb(0x1c2040)
const lamplight = srgb(0xffcf80)
const ironwork = srgb(0x14142a)

const width = F32(neighbors.house_width)
const storey: F32 = 5.0
const storeys: [F32; 7] = [3.0, 2.0, 3.0, 3.0, 2.0, 4.0, 3.0]

// `number` counts from the left, and `awake` runs from 0.0 to 1.0.
pub data House { number: i32, awake: F32 }

fn House.middle(self) -> F32 { (F32(@number) + 0.5) * width }

fn House.eaves(self) -> F32 { storey * storeys[Int(@number).floor_mod(7)] + 0.8 }

pub fn House.quad(self) -> Quad {
  Quad.rectangle(vec2(@middle(), -16.0), vec2(width, 32.0), 0.0)
}

// Here y is the height above the street.
pub fn House.color_at(self, stage: Stage, place: Vec2) -> Rgba {
  at = vec2(place.x - @middle(), -place.y)
  outline = @outline(at)
  paint = paints[Int(@number).floor_mod(5)] * (0.85 + 0.15 * stage.bricks(at, vec2(1.2, 0.6)))
  edged = paint.mix(trim * 0.6, stage.cover(-outline - 0.4) * step(@eaves() - 0.4, at.y))
  shaded = edged * (0.62 + at.y * 0.02) * (1.0 - 0.45 * smoothstep(5.4, 6.0, abs(at.x)))
    * (1.0 - stage.storm * 0.15)
  @with_windows(stage, at, shaded).with_alpha(stage.cover(outline))
}

// A gable is stepped, pointed or shaped like a bell.
fn House.outline(self, at: Vec2) -> F32 {
  (across, up) = (abs(at.x), at.y - @eaves())
  if @number % 3 == 0 {
    var nearest = up
    for k in 1..=4 {
      nearest = min(nearest, box(vec2(across, up), vec2(6.1 - F32(k) * 1.25, F32(k) * 1.5)))
    }

    nearest
  } else if @number % 3 == 1 {
    (up - 6.8 + across * 1.15) * 0.65
  } else {
    neck = max(across - 2.3 - 3.7 * exp(-max(up, 0.0) * 0.7), up - 4.4)
    min(min(up, neck * 0.8), vec2(across, up - 4.2).length() - 2.5)
  }
}

// Each window's sleeper is woken by a different amount of noise, and a few never go to bed.
fn House.with_windows(self, stage: Stage, at: Vec2, wall: Rgb) -> Rgb {
  room = vec2(at.x / 3.5 + 1.5, at.y / storey)
  inside = (room.map(fract) - vec2(0.5, 0.58)) * vec2(3.5, storey)
  is_attic = at.y > @eaves()
  if room.x < 0.0 or room.x > 3.0 or (is_attic and (abs(at.x) > 1.75 or at.y > @eaves() + 4.0)) {
    return wall
  }

  is_door = room.y < 1.0 and room.x.floor() == (random(Int(@number)) * 3.0).floor()
  if is_door {
    door = box(inside + vec2(0.0, 1.5), vec2(0.4, 2.0)) - 0.65
    return wall
      .mix(trim * 0.4, stage.cover(door - 0.2))
      .mix(ironwork + wall * 0.3, stage.cover(door))
  }

  pane = if is_attic { inside.length() - 0.75 } else { box(inside, vec2(0.8, 1.25)) }
  bars = min(abs(inside.x), abs(inside.y - 0.2)) - 0.07
  sleeper = patch(room + vec2(F32(@number) * 5.0, 9.0))
  lit = saturate((@awake + 0.1 - sleeper) * 25.0)
  glass = (dark_glass * (1.0 + inside.y * 0.3)).mix(
    lamplight * (0.42 + sleeper * 0.25 - inside.y * 0.1),
    lit,
  )
  framed = (wall + lamplight * lit * 0.05 * smoothstep(0.9, 0.0, pane)).mix(
    trim * 0.45,
    stage.cover(pane - 0.18),
  )
  framed.mix(glass, stage.cover(max(pane, -bars)))
}

const lamp_height: F32 = 7.5

pub fn lamp_quad(x: F32) -> Quad { Quad.rectangle(vec2(x, -8.0), vec2(18.0, 16.0), 0.0) }

// The color is premultiplied, so that the halo adds light while the post covers what's behind it.
pub fn lamp_color_at(stage: Stage, x: F32, place: Vec2) -> Rgba {
  at = vec2(abs(place.x - x), place.y + lamp_height)
  post = box(at - vec2(0.0, 4.2), vec2(0.13 + 0.2 * smoothstep(5.5, 7.0, at.y), 3.4))
  cap = max(at.x - (at.y + 1.5) * 1.2, at.y + 0.65)
  iron = stage.cover(min(post, cap))
  glass = stage.cover(box(at, vec2(0.55 - at.y * 0.22, 0.75)))
  halo = exp(-at.length() * 0.55) * 0.5 * smoothstep(8.5, 4.0, at.length())
  ironwork.opaque() * iron + (lamplight * (halo + glass * 1.3) * (1.0 - iron * 0.8)).with_alpha(0.0)
}
