// The page's state, and all that the player can do to it.
import extra/undo
import ./cloud { Weather }
import ./ground { Ground }
import ./scenes { Scene }
import ./specks { Point }
import ./tools { Tool }

// A press that's higher than this takes the cloud, whatever the tool.
const sky_line = -7.0

// What a pressed pointer is doing. A stroke remembers the ground that it began with, for Undo.
type Grip = cloud | stroke(before: Ground)

pub var scene = Scene.cloudburst
pub var weather = Weather.bursts
pub var is_paused = false
pub var tool = Tool.dig
pub var pointer: Point? = none
var grip: Grip? = none
pub var plan = Scene.cloudburst.plan()
var history = undo.History<Ground>.new()

// The world begins afresh whenever this changes.
pub var starts = 0

pub live can_undo = @history.can_undo()
pub live hand_x = if @grip is some(:cloud) { @pointer?.x } else { none }

pub live is_at_cloud = if @grip is some(held) {
  held is :cloud
} else {
  (@pointer?.y else 0.0) < sky_line
}

pub fn choose_tool(chosen: Tool) { @tool = chosen }

pub fn choose_weather(chosen: Weather) { @weather = chosen }

pub fn toggle_pause() { @is_paused = not @is_paused }

pub fn start(chosen: Scene) {
  (@scene, @plan, @grip) = (chosen, chosen.plan(), none)
  @starts += 1
  @is_paused = false
  @history.clear()
}

pub fn press(at: Point) {
  @pointer = at
  if at.y < sky_line {
    @grip = :cloud
  } else {
    @grip = :stroke(@plan)
    @tool.press(edit @plan, at)
  }
}

pub fn move(to: Point) {
  if @grip is some(:stroke(_)) and @pointer is some(from) { @tool.drag(edit @plan, from, to) }

  @pointer = to
}

pub fn release() {
  if @grip is some(:stroke(before)) and before != @plan { @history.record(before) }
  @grip = none
}

// The first finger of a pinch isn't meant to dig.
pub fn abandon() {
  if @grip is some(:stroke(before)) { @plan = before }
  (@grip, @pointer) = (none, none)
}

pub fn leave() {
  if @grip is none { @pointer = none }
}

// This puts the ground back. The water and the air carry on from where they are.
pub fn take_back() {
  release()
  @history.undo(edit @plan)
}
