// Sorts out the pointer's events. One finger or the main button uses the tool, while two fingers,
// the wheel and the other buttons move the view. The keyboard can stand in for the pointer.
import browser
import extra/gestures { Motion }
import extra/zoomable/zoom { Extent, Zoom }
import ./framing
import ./keypad
import ./session
import ./specks { Point }

const closest_zoom = 5.0
const zoom_per_key = 1.5

pub var view_zoom = Zoom()
var pointers = gestures.Pointers()
var is_panning = false

// The id of the pointer that's using the tool.
var holder: Int? = none

// Whether the keys moved the cursor last.
pub var is_by_keys = false

pub fn press(event: PointerEvent) {
  @pointers.press(event)
  @is_by_keys = false
  @is_panning = @pointers.count() > 1 or event.button != 0
  @holder = if @is_panning { none } else { event.id }
  if @is_panning {
    session.abandon()
  } else if event.touch {
    session.touch(place_of(event))
  } else {
    session.press(place_of(event))
  }
}

pub fn move(event: PointerEvent) {
  motion = @pointers.move(event)
  if not @is_panning { point_with(event) } else if motion is some(moved) { follow(moved, event) }
}

pub fn lift(event: PointerEvent) {
  session.stop_waiting()
  cancel(event)
}

// A touch that the browser takes away is no tap.
pub fn cancel(event: PointerEvent) {
  @pointers.lift(event)
  if @pointers.count() == 0 { @is_panning = false }
  @holder = none
  session.release()
}

pub fn turn_wheel(event: PointerEvent) {
  event.prevent_default()
  follow(gestures.wheel(event, always_zooms: true), event)
  if not @is_panning { point_with(event) }
}

// Another pointer that's hovering mustn't pull a stroke toward itself.
fn point_with(event: PointerEvent) {
  if session.is_pressed and @holder != event.id { return }
  @is_by_keys = false
  session.move(place_of(event))
}

// The arrows move the cursor, Space or Enter is the button, and plus and minus zoom.
pub fn press_key(event: KeyEvent, screen: HTMLCanvasElement) {
  key = keypad.Key.of(event) else return
  event.prevent_default()
  if @holder is not none { return }

  // If there's no cursor yet, the first key only shows it.
  var scale = @view_zoom.scale
  match (session.pointer, key) {
    (none, _) => session.move(keypad.start)
    (some(at), :arrow(across, down)) => session.move(keypad.step(at, across, down))
    (some(at), :button) => if not event.repeat { session.press(at) }
    (_, :closer) => scale = min(scale * zoom_per_key, closest_zoom)
    (_, :further) => scale = max(scale / zoom_per_key, 1.0)
  }

  @is_by_keys = true
  if key != :button and session.pointer is some(at) {
    @view_zoom = framing.centered_on(at, scale, F64(screen.width), F64(screen.height))
  }
}

// A key is let go whatever else is being held by then.
pub fn lift_key(event: KeyEvent) {
  if keypad.Key.of(KeyEvent { key: event.key }) is some(:button) { let_go_of_keys() }
}

// A key that's let go after the focus has moved is never reported.
pub fn let_go_of_keys() {
  if @holder is none { session.release() }
}

fn follow(motion: Motion, event: PointerEvent) {
  @view_zoom.follow(
    motion,
    Extent(event.width, event.width),
    Extent(event.height, event.height),
    closest_zoom,
  )
}

fn place_of(event: PointerEvent) -> Point {
  framing.place_at(event.x, event.y, event.width, event.height, @view_zoom)
}
