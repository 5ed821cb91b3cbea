// Everything that changes as time passes. It knows nothing of the page or the GPU, and runs as
// Wasm.
import ./airways
import ./cloud { Cloud, Weather }
import ./dance { Clang, Dance, Score }
import ./drains { Drains }
import ./ducks { Ducks }
import ./grid { Cell }
import ./ground { Column, Ground }
import ./haze { Haze }
import ./mist { Mist }
import ./neighbors { Neighbors }
import ./physics { step_seconds }
import ./scenes { Scene }
import ./snapshot { Bubble, Drop, Snapshot, Wisp }
import ./tally { Count, Tally }
import ./mouth

pub unique type World {
  drains: Drains,
  haze: Haze,
  dance: Dance = Dance(),
  neighbors: Neighbors = Neighbors(),
  mist: Mist = Mist(),
  ducks: Ducks = Ducks(),
  cloud: Cloud,
  time: F64 = 0.0,
}
  // The marks are never out of date, whatever has just changed the drains.
  claim every at: Cell { (@haze.cells[at] > 0) == airways.is_trapped(@drains, at) }

// The rain takes a moment to reach the street, so a new world starts this far in.
const head_start = 60

export fn World.new(scene: Scene, weather: Weather) -> World {
  var world = World.before_rain(scene, scene.plan())
  for _ in 0..head_start { world.step(weather, none) }
  world
}

// A street at its very start, with this plan in place of its own.
export fn World.before_rain(scene: Scene, plan: Ground) -> World {
  claim result.drains.room.plan == plan and result.dance.hops == 0

  drains = Drains.partly_flooded(plan, scene.flooded_tiles())
  var haze = Haze()
  haze.update(airways.passages_of(drains))
  World { drains, haze, cloud: Cloud(scene.cloud_x, scene.burst_seconds) }
}

export fn World.rebuild(edit self, plan: Ground) {
  claim @drains.room.plan == plan

  // No change to the ground raises a lid.
  claim every column: Column {
    (@drains.mouths[column].lid?.height else 0) <= (old @drains.mouths[column].lid?.height else 0)
  }

  if plan == @drains.room.plan { return }
  @drains.rebuild(plan)
  @haze.update(airways.passages_of(@drains))
}

export fn World.pump_out(edit self) {
  // There's no water below the street, and the drawing is as it was.
  claim every speck in @drains.water.all { not drains.is_below_street(speck) }
  claim @drains.room.plan == old @drains.room.plan

  claim identical(@dance, old @dance) and identical(@cloud, old @cloud)
  claim identical(@ducks.all.map(duck => duck.at), (old @ducks.all).map(duck => duck.at))

  @drains.pump_out()
  @ducks.strand(@drains)
  @haze = Haze.at_its_thickest(airways.passages_of(@drains))
}

// `hand_x` is where the player is holding the cloud. It returns the lids that have landed.
export fn World.step(edit self, weather: Weather, hand_x: F64?) -> ignorable List<Clang> {
  claim every column: Column {
    mouth.moved_by_the_rules(old @drains.mouths[column], @drains.mouths[column])
  }

  @time += step_seconds
  (@cloud.goal, @cloud.is_held) = (hand_x else @cloud.goal, hand_x is not none)
  for drop in @cloud.step(weather) { @drains.add_raindrop(drop) }
  @drains.step()
  @ducks.step(@drains, @cloud)
  @mist.step(@drains.escaped, @drains.spilled)
  @haze.update(airways.passages_of(@drains))
  clangs = @dance.watch(@drains.mouths)
  @neighbors.step(clangs)
  clangs
}

export fn World.snapshot(self) -> Snapshot {
  // The water is drawn where it is, and the cells that glow are just those that it traps.
  claim identical(
    result.water.map(drop => drop.at),
    @drains.water.all.map(speck => speck.at.to_f32()),
  )
  claim every glow in result.glows {
    any at: Cell {
      airways.is_trapped(@drains, at) and snapshot.is_over(glow, at)
    }
  }

  claim every at: Cell {
    if airways.is_trapped(@drains, at) {
      any glow in result.glows { snapshot.is_over(glow, at) }
    }
  }

  // A speck of air is tinted only in such a cell.
  claim result.air.size == @drains.air.all.size
  claim every k in 0..result.air.size {
    (result.air[k].haze > 0.0) == airways.is_in_pocket(@drains, @drains.air.all[k])
  }

  // Each speck of air and each cover is drawn where it is, and no other cover is drawn.
  claim every k in 0..result.air.size {
    identical(result.air[k].at, @drains.air.all[k].at.to_f32())
  }

  claim every fitting in result.fittings {
    any column: Column { snapshot.shows(fitting, column, @drains.mouths[column]) }
  }

  claim every column: Column {
    @drains.mouths[column].cover == :paving
      or any fitting in result.fittings { snapshot.shows(fitting, column, @drains.mouths[column]) }
  }

  Snapshot {
    time: F32(@time),
    cloud_x: F32(@cloud.x),
    storm: F32(@cloud.strength),
    wakefulness: @neighbors.wakefulness.map(awake => F32(awake)),
    tiles: snapshot.tiles_of(@drains),
    fittings: snapshot.fittings_of(@drains),
    water: @drains.water.all.map(Drop.of),
    air: @drains.air.all.map(speck => Bubble.of(speck, @drains, @haze)),
    ducks: @ducks.all.map(Drop.of),
    mist: @mist.puffs.map(Wisp.of),
    glows: snapshot.glows_of(@drains, @haze),
  }
}

export fn World.tally(self) -> Tally {
  claim result.water == Count.of(@drains.water) and result.air == Count.of(@drains.air)
  claim result.trapped == @drains.air.all.count(speck => airways.is_in_pocket(@drains, speck))

  Tally {
    water: Count.of(@drains.water),
    air: Count.of(@drains.air),
    trapped: @haze.count_trapped(@drains),
    hops: @dance.hops,
    in_turn: @dance.in_turn(),
    longest_run: @dance.longest_run,
  }
}

export fn World.score(self) -> Score { @dance.score() }
