// How the world is to be played. app.stet follows this on each frame.
import ./cloud { Weather }
import ./trial

// A round lasts from one fresh start of the world to the next. All of this is meant for just that
// world, so the next round has none of it.
type Round {
  number: Int = 0,
  // It's none unless a trial is on.
  seconds_left: Int? = none,
  // The world is pumped out in the next frame.
  is_pump_due: Bool = false,
  // Where a finger has taken the cloud since the world's last step. After a tap, it has gone.
  tapped_x: F64? = none,
}

var round = Round {}

// These two outlast a round.
pub var weather = Weather.bursts
pub var is_paused = false

pub live round_number = @round.number
pub live seconds_left = @round.seconds_left
pub live is_on_trial = @seconds_left is not none

pub fn begin_round(is_trial: Bool = false) {
  seconds: Int? = if is_trial { trial.seconds } else { none }
  @round = Round { number: @round.number + 1, seconds_left: seconds }
}

pub fn choose_weather(chosen: Weather) {
  if not @is_on_trial { @weather = chosen }
}

pub fn toggle_pause() { @is_paused = not @is_paused }

pub fn unpause() { @is_paused = false }

pub fn count_down(seconds: Int) { @round.seconds_left = seconds }

// The same world plays on as usual.
pub fn stop_trial() { @round.seconds_left = none }

// A trial that went on would no longer be a verdict on the drawing alone.
pub fn pump_out() {
  stop_trial()
  @round.is_pump_due = true
}

// It's true just once for each time that a pump is due.
pub fn take_pump() -> Bool { replace(edit @round.is_pump_due, false) }

// A tap in a pause isn't kept for later.
pub fn note_tap(cloud_x: F64?) {
  if not @is_paused { @round.tapped_x = cloud_x }
}

pub fn take_tap() -> F64? { @round.tapped_x.take() }
