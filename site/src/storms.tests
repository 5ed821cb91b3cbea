// Helpers that set up a world and let time pass in it. Tiles and rows are counted from 1.
import ./cloud { Weather }
import ./easel { Easel }
import ./ground { Cover }
import ./world { World, drains_of }

// The tile where Bare Street's cloud starts.
pub const middle = 19

pub fn let_pass(edit world: World, weather: Weather, steps: Int) {
  for _ in 0..steps { world.step(weather, none) }
}

pub fn set_cover(edit world: World, tile: Int, cover: Cover) {
  var plan = copy drains_of(world).room.plan
  plan.set_cover(tile - 1, cover)
  world.rebuild(plan)
}

// Bare Street with one tunnel, and these covers.
pub fn with_drain(
  row: Int,
  from: Int,
  to: Int,
  covers: [(Int, Cover)],
  weather: Weather = :bursts,
) -> World {
  var world = World(:bare, weather), easel = Easel.bare()
  easel.dig((from, to), (row, row))
  world.rebuild(easel.plan)
  for (tile, cover) in covers { set_cover(edit world, tile, cover) }
  world
}
