fn drops_in(edit cloud: Cloud, weather: Weather, seconds: Int) -> Int {
  var count = 0
  for _ in 0..seconds * 60 {
    drops = cloud.step(weather)
    expect drops.all(at => (at.x - cloud.x).abs() <= reach)
    count += drops.size
  }

  count
}

test "cloudbursts come and go" {
  var cloud = Cloud(20.0)
  expect drops_in(edit cloud, :bursts, 15) > 8000
  expect drops_in(edit cloud, :bursts, 9) == 0
  expect drops_in(edit cloud, :bursts, 5) > 2000
}

test "in dry weather it rains only while the cloud is held" {
  var cloud = Cloud(20.0)
  expect drops_in(edit cloud, :dry, 2) == 0
  cloud.is_held = true
  expect drops_in(edit cloud, :dry, 2) > 1000
}

test "the cloud can't be dragged off the street" {
  var cloud = Cloud(20.0)
  cloud.goal = 900.0
  _ = drops_in(edit cloud, :dry, 2)
  expect 143.0 < cloud.x <= 144.0
}
