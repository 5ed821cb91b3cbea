// What each street promises, first from a fresh start, and then for a player who has moved the
// cloud a little. The flow is chaotic, so a promise that doesn't hold every time is tested by how
// often it does, with room to spare.
import ./ground { Column }
import ./snapshot { Fitting }
import ./storms { let_pass }
import ./world { World, drains_of, play_and_check, step_and_check }

test "on Cloudburst Row every lid hops, and a geyser throws one high" {
  set_time_limit(5m)
  var world = World(:cloudburst, :bursts)
  var highest = List.filled(ground.tiles_across, 0.0)
  var spray = 0
  for _ in 0..14 * 60 {
    step_and_check(edit world)
    for column, mouth in drains_of(world).mouths {
      highest[column] = max(highest[column], mouth.lift())
    }

    spray = max(
      spray,
      drains_of(world).water.all.count(speck => speck.at.x > 50.0 and speck.at.y < -10.0),
    )
  }

  expect highest.count(lift => lift > 1.0) == 5 and highest.any(lift => lift > 10.0) and spray > 100
}

test "on the Chorus Line all five lids hop in turn" {
  set_time_limit(5m)
  var world = World(:chorus, :bursts)
  play_and_check(edit world, 18)
  expect world.tally().longest_run == 5
}

test "two vents calm Sleepless Street, and one doesn't" {
  set_time_limit(5m)
  vents: List<Column> = each([], [11], [11, 24])
  var world = World(:sleepless, :bursts), plan = Scene.sleepless.plan()
  for column in vents { plan.set_cover(column, :vent) }
  world.rebuild(plan)
  play_and_check(edit world, 2)

  earlier_hops = world.tally().hops
  play_and_check(edit world, 14)
  expect if vents.size == 2 {
    world.tally().hops == earlier_hops
  } else {
    world.tally().hops > earlier_hops + 3
  }
}

test "Sleepless Street and the Chorus Line are lively in their second cloudburst too" {
  set_time_limit(10m)
  (scene, fewest_hops) = each((Scene.sleepless, 35), (Scene.chorus, 5))
  var world = World(scene, :bursts)
  let_pass(edit world, :bursts, 24 * 60)
  earlier_hops = world.tally().hops
  let_pass(edit world, :bursts, 25 * 60)
  expect world.tally().hops - earlier_hops >= fewest_hops
}

test "Geyser Square has tall geysers, in its second cloudburst as well as its first" {
  set_time_limit(10m)
  var world = World(:geysers, :bursts)
  for _ in 0..2 {
    var highest = 0.0, spray = 0
    for _ in 0..24 * 60 {
      world.step(:bursts, none)
      for mouth in drains_of(world).mouths { highest = max(highest, mouth.lift()) }

      // The rain doesn't reach this far from the cloud.
      far_and_high = drains_of(world).water.all
        .count(speck => (speck.at.x - 72.0).abs() > 25.0 and speck.at.y < -10.0)
      spray = max(spray, far_and_high)
    }

    expect highest > 10.0 and spray > 100
  }
}

// How many cells the cloud is dragged by, just after the start.
const nudges: List<F64> = [-4.0, -2.9, -1.7, -0.6, 0.4, 1.5, 2.8, 4.0]

// What one cloudburst did. `first_hops` has the lids that hopped, by their places along the street,
// in the order of their first hops.
data Burst { hops: Int, first_hops: List<Int>, highest: F32 }

fn lids_of(world: World) -> List<Fitting> {
  world.snapshot().fittings.filter(fitting => fitting.kind is not :grate | :vent)
}

fn watch_burst(edit world: World, seconds: Int) -> Burst {
  earlier_hops = world.tally().hops
  var first_hops = List<Int>(), highest: F32 = 0.0
  for step in 0..seconds * 60 {
    world.step(:bursts, none)

    // A hop lasts much longer than this.
    if step % 4 != 0 { continue }
    for place, lid in lids_of(world) {
      highest = max(highest, lid.lift)
      if lid.lift >= 0.5 and not first_hops.has(place) { first_hops.push(place) }
    }
  }

  Burst { hops: world.tally().hops - earlier_hops, first_hops, highest }
}

// The first three cloudbursts after each nudge, with these vents added to the street.
fn nudged_storms(scene: Scene, vents: [Column] = []) -> List<List<Burst>> {
  var plan = scene.plan()
  for column in vents { plan.set_cover(column, :vent) }
  nudges.map(nudge => {
    var world = World(scene, :bursts)
    world.rebuild(plan)
    for _ in 0..20 { world.step(:bursts, scene.cloud_x + nudge) }
    [watch_burst(edit world, 23), watch_burst(edit world, 25), watch_burst(edit world, 20)]
  })
}

// In each of the three cloudbursts, this has to hold after at least half of the nudges.
fn expect_usually(storms: [List<Burst>], holds: fn(Burst) -> Bool) {
  for k in 0..3 {
    expect storms.count(bursts => holds(bursts[k])) >= storms.size / 2
  }
}

test "nudged, Cloudburst Row's lids usually all hop, and a geyser usually throws one high" {
  set_time_limit(20m)
  storms = nudged_storms(:cloudburst)
  expect storms.all(bursts => bursts.all(burst => burst.hops >= 10 and burst.first_hops.size >= 4))
  expect_usually(storms, burst => burst.first_hops.size == 5)
  expect_usually(storms, burst => burst.highest > 10.0)
}

test "nudged, Geyser Square's lids both hop, and usually ride tall geysers" {
  set_time_limit(20m)
  storms = nudged_storms(:geysers)
  expect storms.all(bursts => bursts.all(burst => burst.first_hops.size == 2))
  expect_usually(storms, burst => burst.highest > 10.0)
}

test "nudged, Sleepless Street is loud in every cloudburst, and two vents all but silence it" {
  set_time_limit(20m)
  if each(false, true) {
    storms = nudged_storms(:sleepless, vents: [11, 24])
    expect storms.all(bursts => bursts[0].hops == 0 and bursts.all(burst => burst.hops <= 3))
  } else {
    expect nudged_storms(:sleepless).all(bursts => bursts.all(burst => burst.hops >= 25))
  }
}

test "nudged, the Chorus Line's first cloudburst usually sets its lids off from left to right" {
  set_time_limit(20m)
  storms = nudged_storms(:chorus)
  firsts = storms.map(bursts => bursts[0].first_hops)
  expect firsts.all(lids => lids.size >= 4 and lids[0] == 0)
  expect firsts.count(lids => lids == lids.sorted()) >= firsts.size / 2

  // Later ones find the dips as the last one left them, and can even be silent.
  expect_usually(storms, burst => burst.hops >= 3)
}
