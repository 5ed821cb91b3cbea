// The page's state, and all that the player can do to it.
import ./challenges { Refusal }
import ./drafting
import ./drawing { Drawing }
import ./playback
import ./reports
import ./saving
import ./specks { Point }
import ./street { Street }
import ./tools { Tool }
import ./verdict { Verdict }
import ./wins { Win }

// A press that's higher than this takes the cloud, whatever the tool.
const sky_line = -7.0

// A finger may be the first of a pinch until it has been down this long, or is this many cells from
// where it landed.
const pinch_time = 250ms
const pinch_reach = 8.0

// What a pressed pointer is doing. A finger that's waiting has done nothing yet. A stroke remembers
// the ground that it began with, for Undo, and the first thing that it was refused.
type Grip = waiting(path: List<Point>) | cloud | stroke(before: Drawing, refusal: Refusal?)

pub var tool = Tool.dig
pub var pointer: Point? = none
var grip: Grip? = none

pub live can_undo = drafting.steps.can_undo() and not playback.is_on_trial
pub live can_redo = drafting.steps.can_redo() and not playback.is_on_trial
pub live is_pressed = @grip is not none
live hand_x = if @grip is some(:cloud) { @pointer?.x } else { none }

pub live is_at_cloud = match @grip {
  some(:cloud) => true
  some(:stroke(_, _)) => false
  some(:waiting(_)) | none => (@pointer?.y else 0.0) < sky_line
}

pub fn choose_tool(chosen: Tool) { @tool = chosen }

pub fn pick(picked: Street) {
  release()
  drafting.go_to(picked)
  start()
}

pub fn start_over() {
  release()
  drafting.clear()
  start()
}

// Where the cloud is held in the next step. A tap holds it for just one.
pub fn take_hand() -> F64? {
  tapped = playback.take_tap()
  if @hand_x is none { tapped } else { @hand_x }
}

pub fn begin_trial() {
  if drafting.challenge is none or playback.is_on_trial { return }
  release()
  reports.withdraw_verdict()
  start(is_trial: true)
}

fn start(is_trial: Bool = false) {
  reports.forget_stale()
  playback.begin_round(is_trial: is_trial)
  playback.unpause()
}

pub fn end_trial(given: Verdict) {
  playback.stop_trial()
  reports.give_verdict(given)
  if given.is_won and drafting.challenge is some(played) {
    saving.keep_win(Win { challenge: played, tiles: given.tiles_used })
  }
}

pub fn press(at: Point) {
  release()
  @pointer = at
  if playback.is_on_trial { return }
  if at.y < sky_line {
    @grip = :cloud
  } else {
    var pressed = copy drafting.plan
    @grip = :stroke(drafting.drawing, @tool.press(edit pressed, at, challenge: drafting.challenge))
    drafting.redraw(pressed)
  }
}

// What a press does to the water or the cloud can't be taken back, so a finger waits.
pub action touch(at: Point) {
  restart if running

  release()
  @pointer = at
  if playback.is_on_trial { return }
  @grip = :waiting([at])
  await sleep(pinch_time)
  stop_waiting()
}

// The finger is no part of a pinch, so it does all that it would have done by now.
pub fn stop_waiting() {
  some(:waiting(path)) = copy @grip else return
  press(path[0])
  for at in path[1..] { move(at) }
  playback.note_tap(@hand_x)
}

pub fn move(to: Point) {
  if edit @grip is some(:waiting(path)) {
    if (to - path[0]).length() < pinch_reach { path.push(to) } else { stop_waiting() }
  }

  if edit @grip is some(:stroke(_, refusal)) and @pointer is some(from) {
    var dragged = copy drafting.plan
    latest = @tool.drag(edit dragged, from, to, challenge: drafting.challenge)
    if refusal is none { refusal = latest }
    drafting.redraw(dragged)
  }

  @pointer = to
}

pub fn release() {
  if @grip is some(:stroke(before, refusal)) {
    drafting.finish_step(before)
    reports.forget_stale()
    if refusal is some(why) { reports.give_refusal(why) }
  }

  @grip = none
}

// A finger that's still waiting does nothing, and a stroke that's under way is kept.
pub fn abandon() {
  release()
  @pointer = none
}

pub fn leave() {
  if @grip is none { @pointer = none }
}

pub fn undo() { retrace(is_forward: false) }

pub fn redo() { retrace(is_forward: true) }

// On the same street, the water and the air carry on from where they are.
fn retrace(is_forward: Bool) {
  if playback.is_on_trial { return }
  release()
  left = copy drafting.street
  drafting.retrace(is_forward)
  reports.forget_stale()
  if drafting.street != left { playback.begin_round() }
}
