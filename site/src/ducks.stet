// Rubber ducks, which come down with the rain and show where the water goes. They push nothing.
import ./cloud { Cloud }
import ./drains { Drains, canal_level }
import ./grid
import ./physics { step_seconds }
import ./space
import ./specks { Speck, point }

const most_ducks = 3
const seconds_apart = 2.5

// How fast a duck bobs up through still water.
const buoyancy = 9.0

pub type Ducks { pub readonly all: List<Speck> = [], wait: F64 = 0.3 }

pub fn Ducks.new() -> Ducks { Ducks {} }

pub fn Ducks.step(edit self, drains: Drains, rain: Cloud) {
  @all.retain(
    duck => duck.at.y < canal_level and space.region_at(drains.room.plan, duck.at) != :earth
  )
  for edit duck in @all { float(edit duck, drains) }

  if rain.strength < 0.5 or @all.size >= most_ducks { return }
  @wait -= step_seconds
  if @wait <= 0.0 {
    @wait = seconds_apart
    @all.push(Speck { at: point(rain.x + F64(@all.size - 1) * 5.0, cloud.base - 2.0), shade: 1.0 })
  }
}

// A duck that kept its speed with no water round it would fly up a shaft, or skate out of an
// outfall.
pub fn Ducks.strand(edit self, drains: Drains) {
  for edit duck in @all {
    if space.region_at(drains.room.plan, duck.at) == :drain { duck.velocity = point(0.0, 0.0) }
  }
}

// A duck falls and rides a geyser as a drop does. The wetter its cell, the more it goes with the
// flow.
fn float(edit duck: Speck, drains: Drains) {
  drains.push_drop(edit duck)
  if grid.cell_at(duck.at) is some(own) {
    current = drains.flow.water.current_at(drains.room.regions, own, duck.at).after
    wetness = min(drains.flow.wetness(own), 1.0)
    duck.velocity = duck.velocity.mix(current - point(0.0, buoyancy * wetness), wetness * 0.4)
  }

  duck.velocity = physics.limited(duck.velocity)
  drains.room.slide(edit duck, :water, duck.velocity * step_seconds, girth: 1.0)
}
