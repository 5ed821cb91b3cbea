test "a push that only equals a lid's weight leaves it shut, and one more kilogram lifts it" {
  (weight, kilograms) = each((Weight.light, 40), (Weight.medium, 80), (Weight.heavy, 130))
  var lid = Lid(weight)
  lid.step(kilograms)
  expect lid.is_shut()
  lid.step(kilograms + 1)
  expect not lid.is_shut()
}

test "the same push throws a light lid higher than a heavy one" {
  var light = Lid(:light), heavy = Lid(:heavy)
  for _ in 0..10 {
    light.step(150)
    heavy.step(150)
  }

  expect light.height > 2 * heavy.height > 0
}

test "a lid that was thrown as high as it goes is back on its seat within two seconds" {
  var lid = Lid(:light)
  for _ in 0..100 { lid.step(strongest_push) }
  expect lid.height == highest

  for _ in 0..120 { lid.step(0) }
  expect lid.is_shut()
}
