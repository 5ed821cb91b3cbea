// What the page has to say about the drawing: the last trial's verdict, and why a tool was refused.
import ./challenges { Refusal }
import ./drafting
import ./drawing { Drawing }
import ./verdict { Verdict }

const refusal_time = 5s

// Something that was said about a drawing, and stands only while that's the one shown.
type Report<T: Copy> { said: (T, Drawing)? = none }

fn Report.standing(self, shown: Drawing) -> T? {
  if @said is some((what, about)) and about == shown { what } else { none }
}

fn Report.forget_if_stale(edit self, shown: Drawing) {
  if @standing(shown) is none { @said = none }
}

var of_trial = Report<Verdict> {}
var of_tool = Report<Refusal> {}

pub live verdict = @of_trial.standing(drafting.drawing)
pub live refusal = @of_tool.standing(drafting.drawing)
pub live has_won = @verdict?.is_won else false

pub fn give_verdict(given: Verdict) { @of_trial.said = (given, drafting.drawing) }

pub fn withdraw_verdict() { @of_trial.said = none }

pub action give_refusal(why: Refusal) {
  restart if running

  @of_tool.said = (why, drafting.drawing)
  await sleep(refusal_time)
  @of_tool.said = none
}

// A stroke hides a report at once. Call this once a change is over, so that Undo can't bring the
// report back.
pub fn forget_stale() {
  @of_trial.forget_if_stale(drafting.drawing)
  @of_tool.forget_if_stale(drafting.drawing)
}
