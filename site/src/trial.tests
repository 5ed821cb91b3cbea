import ./cloud { Cloud }
import ./easel { Easel, tiles_in }

fn verdict_on(easel: Easel) -> Verdict {
  var (trial, world) = Trial.begin(easel.challenge(), easel.plan)
  while trial.seconds_left() > 0 { trial.step(edit world) }
  trial.verdict(world) else panic("the trial is over")
}

test "no challenge is won untouched" {
  set_time_limit(5m)
  reached = verdict_on(Easel(each(Challenge.all)))
  expect not reached.is_won and reached.tiles_used == 0
}

test "every challenge can be won, and Conga Line by a best run of exactly four" {
  set_time_limit(5m)
  (challenge, tiles, least, most) = each(
    (Challenge.quiet_night, 4, 0, 0),
    (Challenge.old_faithful, 13, 60, 75),
    (Challenge.hush_the_square, 19, 0, 0),
    (Challenge.hush_the_row, 20, 0, 0),
    (Challenge.conga_line, 28, 4, 4),
  )
  reached = verdict_on(Easel.solved(challenge))
  expect reached.is_won and reached.tiles_used == tiles and least <= reached.figure <= most
}

test "Conga Line isn't won when the fourth lid hops at the same moment as the third" {
  set_time_limit(5m)
  (row, clicks, tiles) = each((5, 2, 26), (2, 1, 11))
  var easel = Easel(:conga_line)
  easel.drag(:dig, (19, row), (24, row))
  easel.click(:grate, 19)
  for tile in 21..=24 {
    for _ in 0..clicks { easel.click(:lid, tile) }
  }

  reached = verdict_on(easel)
  expect (reached.is_won, reached.figure, reached.tiles_used) == (false, 3, tiles)
}

test "in Old Faithful, an 80 kg lid's height doesn't count" {
  set_time_limit(5m)
  var easel = Easel.solved(:old_faithful)
  for _ in 0..2 { easel.click(:lid, 23) }
  reached = verdict_on(easel)
  expect easel.plan.covers[22] == :lid(:medium) and reached.hops_by_column[22] > 0
  expect not reached.is_won and reached.figure == 0
}

test "a trial starts from nothing, lasts 25 seconds, and has just the street's first cloudburst" {
  set_time_limit(5m)
  easel = Easel.solved(each(Challenge.quiet_night, Challenge.old_faithful))
  var (trial, world) = Trial.begin(easel.challenge(), easel.plan)
  air = 32 * tiles_in(easel.plan)
  expect world.tally().water.entered == 0 and world.tally().air.entered == air

  scene = easel.challenge().scene
  var street_cloud = Cloud(scene.cloud_x, scene.burst_seconds), rain = 0
  for step in 0..25 * 60 {
    expect trial.verdict(world) is none and trial.seconds_left() == 25 - step / 60
    trial.step(edit world)
    if step < 20 * 60 { rain += street_cloud.step(:bursts).size }
    expect world.tally().water.entered == rain
  }

  expect trial.verdict(world) is not none and rain > 7000
  expect world.snapshot().storm == 0.0 and world.snapshot().cloud_x == F32(scene.cloud_x)
}
