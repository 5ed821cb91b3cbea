test "a medium lid holds down eight cells of pressure, and no more" {
  var mouth = Mouth(:lid(:medium))
  mouth.step(Draft { pressure: 8.0 })
  expect mouth.push == 80 and mouth.lift() == 0.0 and mouth.gate() == space.shut

  mouth.step(Draft { pressure: 8.2 })
  expect mouth.lift() > 0.0
}

test "a lid pops wide open, and drops shut once the pressure has gone" {
  var mouth = Mouth(:lid(:medium)), highest = 0.0
  for step in 0..90 {
    mouth.step(Draft { pressure: if step < 3 { 8.2 } else { 0.0 } })
    highest = max(highest, mouth.lift())
  }

  expect highest > fully_open and mouth.gate() == space.shut
}

test "a lid rides higher on a faster geyser" {
  var slow = Mouth(:lid(:light)), fast = Mouth(:lid(:light))
  for _ in 0..120 {
    slow.step(Draft { pressure: 5.0, water: 8.0 })
    fast.step(Draft { pressure: 5.0, water: 16.0 })
  }

  expect fast.lift() > slow.lift() + 3.0 and slow.lift() > 2.0
}

test "a lid that's still within its frame is shut to air and water" {
  var mouth = Mouth(:lid(:light))
  mouth.step(Draft { pressure: 5.6 })
  expect mouth.lift() == 0.1 and mouth.gate() == space.shut

  mouth = Mouth(:lid(:light))
  mouth.step(Draft { pressure: 5.7 })
  expect mouth.gate().air > 0.0 and mouth.gate().water > 0.0
}
