fn steps_at(edit pacer: Pacer, now: F64) -> Int {
  pacer.note_frame(now)
  var steps = 0
  while pacer.take_step() { steps += 1 }
  steps
}

test "frames that come two milliseconds early or late still get their steps evenly" {
  frames_per_step = each(1, 2)
  var pacer = Pacer(0.0)
  for frame in 1..=600 {
    now = F64(frame) * 1000.0 / F64(60 * frames_per_step) + [-2.0, 2.0, 0.0][frame % 3]
    expect steps_at(edit pacer, now) == (if frame % frames_per_step == 0 { 1 } else { 0 })
  }
}

test "a long gap brings just three steps, and time that's skipped brings none" {
  var pacer = Pacer(0.0)
  expect steps_at(edit pacer, 60_000.0) == 3
  pacer.note_frame(60_050.0)
  pacer.skip()
  expect not pacer.take_step() and steps_at(edit pacer, 60_067.0) == 1
}
