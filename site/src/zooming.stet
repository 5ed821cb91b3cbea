// How closely the player is looking, and where.
import browser
import extra/gestures { Motion }
import extra/zoomable/zoom { Extent, Zoom }
import ./framing
import ./specks { Point }

const closest_zoom = 5.0
const zoom_per_key = 1.5

pub var view_zoom = Zoom()

pub fn follow(motion: Motion, event: PointerEvent) {
  @view_zoom.follow(
    motion,
    Extent(event.width, event.width),
    Extent(event.height, event.height),
    closest_zoom,
  )
}

pub fn closer_than(scale: F64) -> F64 { min(scale * zoom_per_key, closest_zoom) }

pub fn further_than(scale: F64) -> F64 { max(scale / zoom_per_key, 1.0) }

pub fn center_on(at: Point, scale: F64, screen: HTMLCanvasElement) {
  @view_zoom = framing.centered_on(at, scale, F64(screen.width), F64(screen.height))
}

// The place in the world that's under the pointer.
pub fn place_of(event: PointerEvent) -> Point {
  framing.place_at(event.x, event.y, event.width, event.height, @view_zoom)
}
