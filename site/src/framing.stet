// Which part of the world the window shows.
import shading { Camera2d, vec2 }
import extra/zoomable/zoom { Zoom }
import ./grid
import ./specks { Point, point }

// The street, with a strip of canal on each side, from the top of the cloud to the canal's surface.
const whole = Camera2d {
  top_left: vec2(-7.0, -49.0),
  size: vec2(F32(grid.street_length) + 14.0, 90.0),
}

// Shows all of that in a window of any shape. Most of any spare height goes to the sky.
fn fit(width: F64, height: F64) -> Camera2d {
  window = vec2(F32(max(width, 1.0)), F32(max(height, 1.0)))
  size = window * max(whole.size.x / window.x, whole.size.y / window.y)
  Camera2d { top_left: whole.top_left - (size - whole.size) * vec2(0.5, 0.75), size }
}

pub fn camera_for(width: F64, height: F64, closeness: Zoom) -> Camera2d {
  all = fit(width, height)
  size = all.size / F32(closeness.scale)
  middle = all.top_left + all.size * vec2(F32(closeness.x), F32(closeness.y))
  Camera2d { top_left: middle - size / 2.0, size }
}

// The view at this scale that has a place as near to its middle as it can.
pub fn centered_on(at: Point, scale: F64, width: F64, height: F64) -> Zoom {
  require scale >= 1.0

  all = fit(width, height)
  middle = ((at.to_f32() - all.top_left) / all.size).to_f64()
  margin = 0.5 / scale
  Zoom(scale, middle.x.clamp(margin, 1.0 - margin), middle.y.clamp(margin, 1.0 - margin))
}

// The place in the world that's under a pixel of the window.
pub fn place_at(x: F64, y: F64, width: F64, height: F64, closeness: Zoom) -> Point {
  camera = camera_for(width, height, closeness)
  camera.top_left.to_f64() + point(x, y) * (F64(camera.size.x) / max(width, 1.0))
}
