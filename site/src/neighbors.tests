test "a clang wakes the nearest houses most, and they go back to sleep" {
  var street = Neighbors()
  street.step([Clang { column: 4, place: 0, weight: :light, fall: 3.0 }])
  expect street.wakefulness[1] > street.wakefulness[2] > street.wakefulness[3] > 0.0
  expect street.wakefulness[4] == 0.0

  for _ in 0..600 { street.step([]) }
  expect street.wakefulness.all(awake => awake == 0.0)
}
