// An outline of what the tool would act on.
import shading { Quad, Rgba, Vec2, srgb, vec2 }
import ../ground { Column }
import ../specks { Point }
import ../tools { Tool }
import ./stage { Stage, box }

const chalk = srgb(0xfff4d8)

pub data Cursor { center: Vec2, half_size: Vec2 }

pub fn Cursor.of(tool: Tool, at: Point) -> Cursor? {
  half = F32(ground.tile_size) / 2.0
  if tool is :dig | :fill {
    tile = try ground.tile_at(at)
    return Cursor { center: tile.corner().to_f32() + half, half_size: vec2(half, half) }
  }

  column = try Column.of(ground.tiles_to(at.x))
  Cursor { center: ground.mouth_of(column).to_f32(), half_size: vec2(half + 1.0, 1.5) }
}

// Where the cloud would go, for a player who has no mouse pointer to look at.
pub fn Cursor.in_sky(at: Point) -> Cursor {
  Cursor { center: at.to_f32(), half_size: vec2(18.0, 8.0) }
}

pub fn Cursor.quad(self) -> Quad { Quad.rectangle(@center, @half_size * 2.0 + 1.0, 0.0) }

pub fn Cursor.color_at(self, stage: Stage, at: Vec2) -> Rgba {
  distance = box(at - @center, @half_size - 0.4) - 0.4
  chalk.with_alpha(
    max(stage.cover(distance.abs() - stage.pixel) * 0.9, stage.cover(distance) * 0.06)
  )
}
