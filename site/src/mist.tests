test "air that bursts out rises as a puff, and soon fades" {
  var mist = Mist()
  mist.step([Speck { at: point(10.0, 0.0), velocity: point(0.0, -50.0) }], [])
  for _ in 0..30 { mist.step([], []) }
  expect mist.puffs.size == 1 and mist.puffs[0].at.y < -5.0

  for _ in 0..60 { mist.step([], []) }
  expect mist.puffs.is_empty()
}
