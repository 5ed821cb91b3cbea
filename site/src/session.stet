// The page's state, and all that the player can do to it.
import storage
import extra/undo
import ./cloud { Weather }
import ./scenes { Scene }
import ./sketch { Sketch }
import ./specks { Point }
import ./tools { Tool }

// A press that's higher than this takes the cloud, whatever the tool.
const sky_line = -7.0

// A stroke that's shorter than this many cells may be just the first finger of a pinch.
const shortest_stroke = 8.0

// What a pressed pointer is doing. A stroke remembers the ground that it began with, for Undo.
type Grip = cloud | stroke(before: Sketch, length: F64)

live saved = storage.slot("sketch", Sketch.of(:cloudburst))
var drawing = @saved.value
pub var weather = Weather.bursts
pub var is_paused = false
pub var tool = Tool.dig
pub var pointer: Point? = none
var grip: Grip? = none
var history = undo.History<Sketch>.new()

// The world begins afresh whenever this changes.
pub var starts = 0

pub live scene = @drawing.scene
pub live plan = @drawing.plan
pub live can_undo = @history.can_undo()
pub live can_redo = @history.can_redo()
pub live is_pressed = @grip is not none
pub live hand_x = if @grip is some(:cloud) { @pointer?.x } else { none }

pub live is_at_cloud = if @grip is some(held) {
  held is :cloud
} else {
  (@pointer?.y else 0.0) < sky_line
}

// The drawing outlasts a reload. With several tabs open, it's the one that changed last.
task save {
  restart on @drawing

  @saved.set(@drawing)
}

pub fn choose_tool(chosen: Tool) { @tool = chosen }

pub fn choose_weather(chosen: Weather) { @weather = chosen }

pub fn toggle_pause() { @is_paused = not @is_paused }

// Undo brings back whatever the player had drawn.
pub fn start(chosen: Scene) {
  release()
  if @drawing != Sketch.of(@scene) { @history.record(@drawing) }
  @drawing = Sketch.of(chosen)
  @starts += 1
  @is_paused = false
}

pub fn press(at: Point) {
  release()
  @pointer = at
  if at.y < sky_line {
    @grip = :cloud
  } else {
    @grip = :stroke(@drawing, 0.0)
    @tool.press(edit @drawing.plan, at)
  }
}

pub fn move(to: Point) {
  if edit @grip is some(:stroke(_, length)) and @pointer is some(from) {
    length += (to - from).length()
    @tool.drag(edit @drawing.plan, from, to)
  }

  @pointer = to
}

pub fn release() {
  if @grip is some(:stroke(before, _)) and before != @drawing { @history.record(before) }
  @grip = none
}

// The first finger of a pinch isn't meant to dig, but a stroke that's well under way is kept.
pub fn abandon() {
  if @grip is some(:stroke(before, length)) and length < shortest_stroke { @drawing = before }
  release()
  @pointer = none
}

pub fn leave() {
  if @grip is none { @pointer = none }
}

pub fn take_back() { retrace(is_forward: false) }

pub fn put_back() { retrace(is_forward: true) }

// On the same street, the water and the air carry on from where they are.
fn retrace(is_forward: Bool) {
  release()
  street = @scene
  if is_forward { @history.redo(edit @drawing) } else { @history.undo(edit @drawing) }
  if @scene != street { @starts += 1 }
}
