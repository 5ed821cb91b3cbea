// The drawing that's shown, and the steps for Undo. Each change to it is saved at once.
import ./drawing { Drawing }
import ./ground { Ground }
import ./history { History }
import ./saving
import ./street { Street }

pub var drawing = saving.last_shown()
pub var steps = History()

pub live street = @drawing.street
pub live scene = @street.scene()
pub live challenge = @street.as_challenge()
pub live plan = @drawing.plan

task reopen { @drawing = saving.reopen() }

// A pick from one untouched street to another isn't a step.
pub fn go_to(picked: Street) {
  left = copy @drawing
  @drawing = saving.visit(picked)
  if not left.is_untouched() or not @drawing.is_untouched() { @steps.record(:visit(left.street)) }
}

// Changes this street's drawing. If it's no change here, another tab's newer one stays saved.
pub fn redraw(changed: Ground) {
  if changed == @plan { return }
  @drawing = Drawing { ..@drawing, plan: changed }
  saving.keep(@drawing)
}

// Makes one step of all that has been redrawn since `before`.
pub fn finish_step(before: Drawing) {
  if before != @drawing { @steps.record(:redraw(before)) }
}

pub fn clear() {
  before = copy @drawing
  redraw(@scene.plan())
  finish_step(before)
}

// Takes one step for Redo or for Undo, if there is one.
pub fn retrace(is_forward: Bool) {
  step = @steps.retrace(@drawing, is_forward) else return
  match step {
    :visit(other) => @drawing = saving.visit(other)
    :redraw(earlier) => redraw(earlier.plan)
  }
}
