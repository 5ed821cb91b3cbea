// Sorts out the pointer's events. One finger or the main button uses the tool, while two fingers,
// the wheel and the other buttons move the view.
import extra/gestures { Motion }
import extra/zoomable/zoom { Extent, Zoom }
import ./framing
import ./session
import ./specks { Point }

const closest_zoom = 5.0

pub var view_zoom = Zoom()
var pointers = gestures.Pointers()
var is_panning = false

// The id of the pointer that's using the tool.
var holder: Int? = none

pub fn press(event: PointerEvent) {
  @pointers.press(event)
  @is_panning = @pointers.count() > 1 or event.button != 0
  @holder = if @is_panning { none } else { event.id }
  if @is_panning { session.abandon() } else { session.press(place_of(event)) }
}

pub fn move(event: PointerEvent) {
  motion = @pointers.move(event)
  if not @is_panning { point_with(event) } else if motion is some(moved) { follow(moved, event) }
}

pub fn lift(event: PointerEvent) {
  @pointers.lift(event)
  if @pointers.count() == 0 { @is_panning = false }
  @holder = none
  session.release()
}

pub fn turn_wheel(event: PointerEvent) {
  event.prevent_default()
  follow(gestures.wheel(event, always_zooms: true), event)
  if not @is_panning { point_with(event) }
}

// Another pointer that's hovering mustn't pull a stroke toward itself.
fn point_with(event: PointerEvent) {
  if not session.is_pressed or @holder == event.id { session.move(place_of(event)) }
}

fn follow(motion: Motion, event: PointerEvent) {
  @view_zoom.follow(
    motion,
    Extent(event.width, event.width),
    Extent(event.height, event.height),
    closest_zoom,
  )
}

fn place_of(event: PointerEvent) -> Point {
  framing.place_at(event.x, event.y, event.width, event.height, @view_zoom)
}
