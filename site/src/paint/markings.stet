// What a challenge adds to the picture. The player's tiles are lined with concrete in place of
// brick, their covers are edged with chalk, and a height to reach is a line in the sky.
import shading { Quad, Rgba, Vec2, abs, direction, fract, srgb, vec2 }
import ../challenges { Challenge }
import ../ground { Ground }
import ../snapshot { Fitting }
import ./earth { Tiles }
import ./ironwork
import ./stage { Stage, box, street_length }

const concrete = srgb(0xd8dce4)
const damp_concrete = srgb(0x363a48)
const chalk = srgb(0xffffff)
const gold = srgb(0xffd050)

const half_tile = F32(ground.tile_size) / 2.0
const edge_width = 0.3

// `added` has the middle of each tile that the player has dug, and `heights` is in cells.
pub data Markings { added: List<Vec2>, heights: List<F32>, is_won: Bool }

pub fn Markings.of(challenge: Challenge, plan: Ground, is_won: Bool) -> Markings {
  own_works = challenge.scene.plan()
  Markings {
    added: ground.all_tiles()
      .filter(tile => plan.is_dug(tile) and not own_works.is_dug(tile))
      .map(tile => tile.corner().to_f32() + half_tile),
    heights: if challenge.goal is :heavy_lid_reaches(tiles) {
      [F32(tiles * ground.tile_size)]
    } else {
      []
    },
    is_won,
  }
}

pub fn wall_quad(middle: Vec2) -> Quad { Quad.square(middle, half_tile) }

// The back wall is hatched, since a tile in the middle of a chamber has no lining.
pub fn wall_color_at(stage: Stage, at: Vec2) -> Rgba {
  stripe = stage.cover((abs(fract((at.x + at.y) / 2.0) - 0.5) - 0.25) * 1.4)
  (damp_concrete * (0.45 + 0.55 * stripe)).opaque()
}

pub fn lining_quad(middle: Vec2) -> Quad { Quad.square(middle, half_tile + 1.0) }

pub fn lining_color_at(stage: Stage, tiles: Tiles, middle: Vec2, at: Vec2) -> Rgba {
  is_solid = stage.cover(earth.outline(at)) * stage.cover(-tiles.distance(at))
  joint = stage.cover(
    min(abs(abs(at.x - middle.x) - half_tile), abs(abs(at.y - middle.y) - half_tile)) - 0.06
  )
  (concrete * (0.7 - 0.35 * joint)).with_alpha(
    is_solid * stage.cover(box(at - middle, vec2(half_tile, half_tile)) - earth.lining)
  )
}

// A cover's edge is made of white copies of it, which are each shifted a little and drawn behind
// it.
pub data Edge { fitting: Fitting, shift: Vec2 }

// A cover is the player's if the top of its shaft is.
pub fn Markings.edges(self, fittings: [Fitting]) -> List<Edge> {
  fittings
    .filter(fitting => @added.has(vec2(fitting.x, half_tile)))
    .flat_map(fitting => List.filled_by(8, k => Edge {
      fitting,
      shift: direction(F32(k) * 0.7854),
    }))
}

pub fn Edge.color_at(self, stage: Stage, at: Vec2) -> Rgba {
  chalk.with_alpha(ironwork.color_at(stage, @fitting, at + @shift * max(edge_width, stage.pixel)).a)
}

pub fn line_quad(height: F32) -> Quad {
  Quad.rectangle(vec2(street_length / 2.0, -height), vec2(street_length, 3.0), 0.0)
}

pub fn line_color_at(stage: Stage, height: F32, at: Vec2) -> Rgba {
  dash = box(vec2((fract(at.x / 4.0) - 0.5) * 4.0, at.y + height), vec2(1.3, 0.0))
  gold.with_alpha(stage.cover(dash - max(0.2, stage.pixel)))
}
