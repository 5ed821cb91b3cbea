// The commands that concern several parts of the page's state at once: the drawing (drafting.stet),
// what's said about it (reports.stet), the pointer (pointing.stet) and the world (playback.stet).
import ./drafting
import ./playback
import ./pointing
import ./reports
import ./saving
import ./street { Street }
import ./verdict { Verdict }
import ./wins { Win }

pub live can_undo = drafting.steps.can_undo() and not playback.is_on_trial
pub live can_redo = drafting.steps.can_redo() and not playback.is_on_trial

pub fn pick(picked: Street) {
  pointing.let_go()
  drafting.go_to(picked)
  start()
}

pub fn start_over() {
  pointing.let_go()
  drafting.clear()
  start()
}

pub fn begin_trial() {
  if drafting.challenge is none or playback.is_on_trial { return }
  pointing.let_go()
  reports.withdraw_verdict()
  start(is_trial: true)
}

fn start(is_trial: Bool = false) {
  reports.forget_stale()
  playback.begin_round(is_trial: is_trial)
  playback.unpause()
}

pub fn end_trial(given: Verdict) {
  playback.stop_trial()
  reports.give_verdict(given)
  if given.is_won and drafting.challenge is some(played) {
    saving.keep_win(Win { challenge: played, tiles: given.tiles_used })
  }
}

pub fn undo() { retrace(is_forward: false) }

pub fn redo() { retrace(is_forward: true) }

// On the same street, the water and the air carry on from where they are. A pause is kept either
// way.
fn retrace(is_forward: Bool) {
  if playback.is_on_trial { return }
  pointing.let_go()
  left = copy drafting.street
  drafting.retrace(is_forward)
  reports.forget_stale()
  if drafting.street != left { playback.begin_round() }
}
