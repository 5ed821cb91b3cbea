// The ground in cutaway: its strata, the quay walls and the brick lining of the drains.
import gpu
import shading { Rgb, Rgba, Vec2, exp, fract, noise, smoothstep, srgb, vec2 }
import ../ground { tiles_across, tiles_down }
import ../space
import ./stage { Stage, box, patch, street_length }

const topsoil = srgb(0x5c4038)
const clay = srgb(0x4d3238)
const bedrock = srgb(0x262034)
const brick = srgb(0xa8624a)
const stone = srgb(0x77738a)
const darkness = srgb(0x151626)

const tile_size = F32(ground.tile_size)
pub const lining = 0.85
const quay_width = 1.8

pub data Tiles { dug: gpu.Buffer<u32> }

// A shaft carries on above the street, and a tunnel beyond the quay, so that neither gets an end
// wall.
fn Tiles.is_dug(self, column: Int, row: Int) -> Bool {
  at = row.clamp(0, tiles_down) * tiles_across + column.clamp(0, tiles_across - 1)
  (@dug.items().get(at) else 0) == 1
}

// The distance to the nearest wall of a drain, which is negative inside it.
pub fn Tiles.distance(self, at: Vec2) -> F32 {
  own = (at / tile_size).map(shading.floor)
  (column, row) = (own.x.to_int_clamped(-999, 999), own.y.to_int_clamped(-999, 999))
  is_inside = @is_dug(column, row)
  var nearest = tile_size
  for down in -1..=1 {
    for across in -1..=1 {
      if @is_dug(column + across, row + down) != is_inside {
        center = (own + vec2(F32(across), F32(down)) + 0.5) * tile_size
        nearest = min(nearest, box(at - center, vec2(0.5, 0.5) * tile_size))
      }
    }
  }

  if is_inside { -nearest } else { nearest }
}

// The distance to the block of land that the street is on.
pub fn outline(at: Vec2) -> F32 {
  max(-at.y, (at.x - street_length / 2.0).abs() - street_length / 2.0)
}

// The back wall of a drain, which is shaded near its edges.
pub fn back_wall(stage: Stage, at: Vec2, distance: F32) -> Rgb {
  darkness * (0.6 + 0.6 * stage.bricks(at, vec2(2.0, 1.0)))
    * (1.0 - 0.7 * exp(min(distance, 0.0) * 1.4))
}

// Everything solid. It's drawn over the fluids, which gives them a clean edge.
pub fn color_at(stage: Stage, tiles: Tiles, at: Vec2) -> Rgba? {
  if outline(at) > stage.pixel { return none }
  distance = tiles.distance(at)
  if distance < -stage.pixel { return sluice(stage, at) }

  masonry = brick * (0.22 + 0.7 * stage.bricks(at, vec2(1.33, 0.667))) * (1.0 - at.y * 0.012)
  shaded = soil(stage, at) * (1.0 - 0.5 * exp((lining - distance) * 1.2))
  lined = shaded.mix(masonry, stage.cover(distance - lining))
  stonework(stage, at, lined).with_alpha(stage.cover(outline(at)) * stage.cover(-distance))
}

// Where a tunnel meets a quay, an iron plate closes all of it but a slot at the floor.
fn sluice(stage: Stage, at: Vec2) -> Rgba {
  from_quay = min(at.x, street_length - at.x)
  above_floor = tile_size * (1.0 - fract(at.y / tile_size))
  plate = max(from_quay - 0.7, F32(space.outfall_height) - above_floor)
  (stone * (1.3 - from_quay)).with_alpha(stage.cover(plate))
}

fn soil(stage: Stage, at: Vec2) -> Rgb {
  depth = at.y + noise(vec2(at.x * 0.05, at.y * 0.07)) * 7.0 + noise(at * 0.4) * 0.9
  layer = (depth / 6.0).floor()
  color = topsoil.mix(clay, smoothstep(1.0, 3.0, layer)).mix(bedrock, smoothstep(2.0, 7.5, layer))
  grain = 0.82
    + 0.2 * patch(vec2(layer, 0.0))
    + 0.1 * noise(at * vec2(1.2, 3.5))
    - 0.1 * fract(depth / 6.0)

  // Some squares of the earth have a pebble in them, which is lit from above.
  square = at / 3.1
  offset = (square.map(fract) - vec2(patch(square + 70.0), patch(square + 140.0)) * 0.4 - 0.3) * 3.1
  pebble = stage.cover((offset * vec2(0.75, 1.1)).length() - (patch(square) - 0.62) * 1.7)
  (color * grain).mix(
    (color + stone * 0.1) * (1.15 - offset.y * 0.9),
    pebble * shading.step(0.7, patch(square)),
  )
}

// Adds the cobbles of the street, and the quay walls.
fn stonework(stage: Stage, at: Vec2, behind: Rgb) -> Rgb {
  from_quay = min(at.x, street_length - at.x)
  quay = stone * (0.12 + 0.5 * stage.bricks(at, vec2(2.4, 1.33))) * exp(-at.y * 0.025)
  cobbles = stone * (0.15 + 0.85 * stage.bricks(at, vec2(1.33, 1.2))) * (1.25 - at.y * 0.6)
  behind.mix(quay, stage.cover(from_quay - quay_width)).mix(cobbles, stage.cover(at.y - 1.2))
}
