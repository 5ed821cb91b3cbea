// Everything that changes as time passes. It knows nothing of the page or the GPU, and runs as
// Wasm.
import ./cloud { Cloud, Weather }
import ./drains { Drains }
import ./ground { Ground }
import ./haze { Haze }
import ./physics { step_seconds }
import ./snapshot { Bubble, Drop, Snapshot }

pub unique type World { drains: Drains, haze: Haze = Haze(), cloud: Cloud, time: F64 = 0.0 }

const street = """
  ...G..G....L.....M.....L.....H......
  ...#..#....#.....#.....#.....#......
  ...#..#....#.....#.....#.....#......
  ...#..#....#.....#.....#.....#......
  ...#..#....#.....#.....#.....#......
  ...#..#....#.....#.....#.....#......
  ...###########################......
  .............................#......
  .............................#######
  """

export fn World.new() -> World {
  World { drains: Drains(Ground.from_drawing(street)), cloud: Cloud(20.0) }
}

export fn World.step(edit self, weather: Weather) {
  @time += step_seconds
  for drop in @cloud.step(weather) { @drains.add_raindrop(drop) }
  @drains.step()
  @haze.update(haze.passages_of(@drains))
}

export fn World.snapshot(self) -> Snapshot {
  Snapshot {
    time: F32(@time),
    cloud_x: F32(@cloud.x),
    storm: F32(@cloud.strength),
    tiles: snapshot.tiles_of(@drains),
    fittings: snapshot.fittings_of(@drains),
    water: @drains.water.all.map(Drop.of),
    air: @drains.air.all.map(speck => Bubble.of(speck, @drains, @haze)),
    pockets: snapshot.glows_of(@drains, @haze),
  }
}
