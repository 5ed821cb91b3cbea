// Turns the browser's frames, at whatever rate they come, into steps that are all the same length.
import ./physics { step_seconds }

// The clock starts this many steps ahead. Frames never come quite evenly, so if each fell just as a
// step was due, one would get no step and the next would get two. A quarter keeps them clear of
// that at both 60 and 120 frames a second.
const lead = 0.25

// A hidden tab gets no frames, and the time that it has missed isn't made up.
const most_steps_per_frame = 3.0

// `last_frame` is in milliseconds, as the browser gives it, and `unspent` is in seconds.
pub type Pacer { last_frame: F64, unspent: F64 = lead * step_seconds }

pub fn Pacer.new(first_frame: F64) -> Pacer { Pacer { last_frame: first_frame } }

pub fn Pacer.note_frame(edit self, now: F64) {
  @unspent =
    min(@unspent + (now - @last_frame) / 1000.0, (most_steps_per_frame + lead) * step_seconds)
  @last_frame = now
}

// Lets the time so far go by without any steps.
pub fn Pacer.skip(edit self) { @unspent = lead * step_seconds }

// It's true once for each step that's due.
pub fn Pacer.take_step(edit self) -> Bool {
  is_due = @unspent >= step_seconds
  if is_due { @unspent -= step_seconds }
  is_due
}
