// What the pointer is doing. One finger or the main button uses the tool, while two fingers, the
// wheel and the other buttons move the view. The keyboard can stand in for the pointer.
import browser
import extra/gestures
import ./challenges { Refusal }
import ./drafting
import ./drawing { Drawing }
import ./keypad
import ./playback
import ./reports
import ./specks { Point }
import ./tools { Tool }
import ./zooming

// A press that's higher than this takes the cloud, whatever the tool.
const sky_line = -7.0

// A finger may be the first of a pinch until it has been down this long, or is this many cells from
// where it landed.
const pinch_time = 250ms
const pinch_reach = 8.0

// What the fingers or buttons that are down are for. The keys aren't among them.
type Purpose = nothing | tool(pointer_id: Int) | panning

// What a press has hold of. A finger that's waiting has done nothing yet. A stroke remembers the
// drawing that it began with, for Undo, and the first thing that it was refused. A grip can end
// while its button is still down, as it does on Undo.
type Grip = waiting(path: List<Point>) | cloud | stroke(before: Drawing, refusal: Refusal?)

var pointers = gestures.Pointers()
var purpose = Purpose.nothing
var grip: Grip? = none

pub var tool = Tool.dig

// Where the cursor is, and whether the keys moved it last.
pub var cursor: Point? = none
pub var is_by_keys = false

live hand_x = if @grip is some(:cloud) { @cursor?.x } else { none }

pub live is_at_cloud = match @grip {
  some(:cloud) => true
  some(:stroke(_, _)) => false
  some(:waiting(_)) | none => (@cursor?.y else 0.0) < sky_line
}

pub fn choose_tool(chosen: Tool) { @tool = chosen }

// Where the cloud is held in the next step. A tap holds it for just one.
pub fn take_hand() -> F64? {
  tapped = playback.take_tap()
  if @hand_x is none { tapped } else { @hand_x }
}

pub fn press(event: PointerEvent) {
  @pointers.press(event)
  @is_by_keys = false
  if @pointers.count() > 1 or event.button != 0 {
    @purpose = :panning
    let_go()
    @cursor = none
  } else {
    @purpose = :tool(event.id)
    if event.touch { touch(zooming.place_of(event)) } else { take_hold(zooming.place_of(event)) }
  }
}

pub fn move(event: PointerEvent) {
  motion = @pointers.move(event)
  if @purpose != :panning {
    point_with(event)
  } else if motion is some(moved) {
    zooming.follow(moved, event)
  }
}

// A finger that's still waiting has made a tap, unless the browser took it away.
pub fn lift(event: PointerEvent, is_canceled: Bool = false) {
  if not is_canceled { stop_waiting() }
  @pointers.lift(event)
  if @purpose != :panning or @pointers.count() == 0 { @purpose = :nothing }
  let_go()
}

pub fn leave() {
  if @grip is none { @cursor = none }
}

pub fn turn_wheel(event: PointerEvent) {
  event.prevent_default()
  zooming.follow(gestures.wheel(event, always_zooms: true), event)
  if @purpose != :panning { point_with(event) }
}

// Another pointer that's hovering mustn't pull a stroke toward itself.
fn point_with(event: PointerEvent) {
  if @grip is not none and @purpose != :tool(event.id) { return }
  @is_by_keys = false
  move_to(zooming.place_of(event))
}

// The arrows move the cursor, Space or Enter is the button, and plus and minus zoom.
pub fn press_key(event: KeyEvent, screen: HTMLCanvasElement) {
  key = keypad.Key.of(event) else return
  event.prevent_default()
  if @purpose is :tool(_) { return }

  // If there's no cursor yet, the first key only shows it.
  var scale = zooming.view_zoom.scale
  match (@cursor, key) {
    (none, _) => move_to(keypad.start)
    (some(at), :arrow(across, down)) => move_to(keypad.step(at, across, down))
    (some(at), :button) => if not event.repeat { take_hold(at) }
    (_, :closer) => scale = zooming.closer_than(scale)
    (_, :further) => scale = zooming.further_than(scale)
  }

  @is_by_keys = true
  if key != :button and @cursor is some(at) { zooming.center_on(at, scale, screen) }
}

// A key is let go whatever else is being held by then.
pub fn lift_key(event: KeyEvent) {
  if keypad.Key.of(KeyEvent { key: event.key }) is some(:button) { let_go_of_keys() }
}

// A key that's let go after the focus has moved is never reported.
pub fn let_go_of_keys() {
  if @purpose is not :tool(_) { let_go() }
}

// Takes the cloud, or begins a stroke.
fn take_hold(at: Point) {
  let_go()
  @cursor = at
  if playback.is_on_trial { return }
  if at.y < sky_line {
    @grip = :cloud
  } else {
    var pressed = copy drafting.plan
    @grip = :stroke(drafting.drawing, @tool.press(edit pressed, at, challenge: drafting.challenge))
    drafting.redraw(pressed)
  }
}

// What a press does to the water or the cloud can't be taken back, so a finger waits.
action touch(at: Point) {
  restart if running

  let_go()
  @cursor = at
  if playback.is_on_trial { return }
  @grip = :waiting([at])
  await sleep(pinch_time)
  stop_waiting()
}

// The finger is no part of a pinch, so it does all that it would have done by now.
fn stop_waiting() {
  some(:waiting(path)) = copy @grip else return
  take_hold(path[0])
  for at in path[1..] { move_to(at) }
  playback.note_tap(@hand_x)
}

fn move_to(to: Point) {
  if edit @grip is some(:waiting(path)) {
    if (to - path[0]).length() < pinch_reach { path.push(to) } else { stop_waiting() }
  }

  if edit @grip is some(:stroke(_, refusal)) and @cursor is some(from) {
    var dragged = copy drafting.plan
    latest = @tool.drag(edit dragged, from, to, challenge: drafting.challenge)
    if refusal is none { refusal = latest }
    drafting.redraw(dragged)
  }

  @cursor = to
}

// A finger that's still waiting does nothing, and a stroke that's under way is kept.
pub fn let_go() {
  if @grip is some(:stroke(before, refusal)) {
    drafting.finish_step(before)
    reports.forget_stale()
    if refusal is some(why) { reports.give_refusal(why) }
  }

  @grip = none
}
