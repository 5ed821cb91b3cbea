import ./ground { Ground, Tile }

test "a duck bobs up to the top of a flooded shaft, and is lost if that's filled in" {
  var plan = Ground.from_layout("..G\n..#\n..#\n..#"), drains = Drains(plan)
  for row in 2..4 { drains.flood(Tile { column: 2, row }) }
  var ducks = Ducks { all: [Speck { at: point(10.0, 15.0) }] }
  for _ in 0..240 {
    drains.step()
    ducks.step(drains, Cloud(100.0))
  }

  expect (ducks.all[0].at.y - 8.0).abs() < 1.5

  for row in 0..4 { plan.fill(Tile { column: 2, row }) }
  drains.rebuild(plan)
  ducks.step(drains, Cloud(100.0))
  expect ducks.all.is_empty()
}

test "a downpour brings three ducks, and no more" {
  var drains = Drains(Ground.from_layout("..G\n..#"))
  var rain = Cloud(10.0)
  var ducks = Ducks()
  var most = 0
  drains.step()
  for _ in 0..900 {
    _ = rain.step(:deluge)
    ducks.step(drains, rain)
    most = max(most, ducks.all.size)
  }

  expect most == 3
}
