// The keys that stand in for the pointer, and where they take the cursor.
import ./ground { tile_size, tiles_across, tiles_down }
import ./specks { Point, point }

pub type Key = arrow(across: Int, down: Int) | button | closer | further

pub fn Key.of(event: KeyEvent) -> Key? {
  if event.ctrl or event.meta or event.alt { return none }
  match event.key {
    "ArrowLeft" => :arrow(-1, 0)
    "ArrowRight" => :arrow(1, 0)
    "ArrowUp" => :arrow(0, -1)
    "ArrowDown" => :arrow(0, 1)
    " " | "Enter" => :button
    "+" | "=" => :closer
    "-" => :further
    else => none
  }
}

pub const start = point(74.0, 14.0)

const cloud_y = -41.0

// The cursor goes from tile to tile. The whole sky is one more row, where it's on the cloud.
pub fn step(from: Point, across: Int, down: Int) -> Point {
  column = (ground.tiles_to(from.x) + across).clamp(0, tiles_across - 1)
  row = (max(ground.tiles_to(from.y), -1) + down).clamp(-1, tiles_down - 1)
  at = point(F64(column) + 0.5, F64(row) + 0.5) * F64(tile_size)
  if row < 0 { point(at.x, cloud_y) } else { at }
}
