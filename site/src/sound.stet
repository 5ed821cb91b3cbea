// Plays the lids' chimes.
import browser
import ./chime { Chime }

// An iron disc's overtones aren't whole multiples of its note. Each is a ratio and a strength.
const overtones = [(1.0, 1.0), (2.76, 0.45), (5.4, 0.25), (8.93, 0.12)]
const volume = 0.12

pub var is_on = false
var audio: AudioContext? = none

// A browser allows sound only after a click, so the context is made here.
pub fn toggle() {
  @is_on = not @is_on
  if @audio is none and window.supports("AudioContext") { @audio = AudioContext() }
}

// A major chord, which is rung from left to right as if on five lids.
pub fn play_fanfare() {
  for k, hertz in [262.0, 330.0, 392.0, 524.0, 786.0] {
    ring(
      Chime { hertz, loudness: 0.8, seconds: 1.6, pan: F64(k) / 2.0 - 1.0 },
      delay: 0.12 * F64(k),
    )
  }
}

// `delay` is in seconds.
pub fn ring(note: Chime, delay: F64 = 0.0) {
  if not @is_on { return }
  context = @audio else return
  now = context.current_time + delay
  speaker = StereoPannerNode(context, pan: note.pan * 0.7)
  speaker.connect(context.destination)
  for (ratio, strength) in overtones {
    end = now + note.seconds / ratio.sqrt()
    (tone, fade) = (OscillatorNode(context, frequency: note.hertz * ratio), GainNode(context))
    fade.gain.set_value_at_time(volume * note.loudness * strength, now)
    fade.gain.exponential_ramp_to_value_at_time(0.0001, end)
    tone.connect(fade)
    fade.connect(speaker)
    tone.start(now)
    tone.stop(end)
  }
}
