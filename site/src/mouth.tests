test "a medium lid holds down eight cells of pressure, and no more" {
  var mouth = Mouth(:lid(:medium))
  mouth.step(Draft { pressure: 8.0 })
  expect mouth.push == 80 and mouth.lift() == 0.0 and mouth.gate() == space.shut

  mouth.step(Draft { pressure: 8.2 })
  expect mouth.lift() > 0.0
}

test "a lid pops wide open, and drops shut once the pressure has gone" {
  var mouth = Mouth(:lid(:medium)), highest = 0.0
  for step in 0..90 {
    mouth.step(Draft { pressure: if step < 3 { 8.2 } else { 0.0 } })
    highest = max(highest, mouth.lift())
  }

  expect highest > fully_open and mouth.gate() == space.shut
}

test "a lid rides higher on a faster geyser" {
  var slow = Mouth(:lid(:light)), fast = Mouth(:lid(:light))
  for _ in 0..120 {
    slow.step(Draft { pressure: 5.0, water: 8.0 })
    fast.step(Draft { pressure: 5.0, water: 16.0 })
  }

  expect fast.lift() > slow.lift() + 3.0 and slow.lift() > 2.0
}

test "a lid that's still within its frame is shut to air and water" {
  var mouth = Mouth(:lid(:light))
  mouth.step(Draft { pressure: 4.4 })
  expect mouth.lift() == 0.1 and mouth.gate() == space.shut

  mouth = Mouth(:lid(:light))
  mouth.step(Draft { pressure: 4.5 })
  expect mouth.gate().air > 0.0 and mouth.gate().water > 0.0
}

test "a lid that has just popped stops climbing the moment the drain stops pushing" {
  var mouth = Mouth(:lid(each(lid.Weight.all)))
  for _ in 0..2 { mouth.step(Draft { pressure: 14.0 }) }
  mouth.step(Draft { pressure: 5.0, air: 45.0 })

  height = mouth.lift()
  mouth.step(each(Draft {}, Draft { pressure: -0.3, air: -3.0 }, Draft { pressure: 0.1, air: 0.5 }))
  expect mouth.lift() < height and mouth.push == 0
}

test "a breath of air or a trickle of water doesn't keep a popped lid climbing" {
  var mouth = Mouth(:lid(each(lid.Weight.all)))
  for _ in 0..2 { mouth.step(Draft { pressure: 14.0 }) }

  // Neither pushes with as much as 5 kg.
  height = mouth.lift()
  mouth.step(each(Draft { air: 2.0 }, Draft { water: 2.0 }))
  expect mouth.lift() < height and mouth.push < 5
}

type Reading = Int where -10 <= it <= 30
data Gust { pressure: Reading, overhead: Reading, air: Reading, water: Reading }

test "a lid never feels more than the drain is pushing with" (
  weight: lid.Weight,
  gusts: List<Gust>,
) {
  var mouth = Mouth(:lid(weight))
  for gust in [Gust { pressure: 14, overhead: 0, air: 0, water: 0 }] + gusts {
    (pressure, air, water) = (F64(gust.pressure), F64(gust.air) * 3.0, F64(gust.water))

    // The pressure acts on the lid and its rim, and each jet by its density and its speed squared.
    jets = (0.06 * (2.6 * max(air, 0.0)).powi(2) + (2.6 * max(water, 0.0)).powi(2)) / 6.0
    for _ in 0..3 {
      mouth.step(Draft { pressure, overhead: F64(gust.overhead), air, water })
      expect F64(mouth.push) <= 28.0 * max(pressure, 0.0) + jets + 1e-6
    }
  }
}
