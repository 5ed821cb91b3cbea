// An iron lid, and the rule for when it moves. Forces are in kilograms, heights are in thousandths
// of a cell, and speeds are in those thousandths for each step.
must only panic explicitly

import json { Json }

pub table Weight | kilograms: Int {
  light          | 40
  medium         | 80
  heavy          | 130
}

Weight is Json

pub const thousandths_per_cell = 1000
const highest = 30_000
const fastest = 700

// How much speed a lid gains in each step of a free fall.
const gravity = 20

// How fast a lid climbs when the push is twice its weight.
const liveliness = 250

// A pocket empties in a step or two, so a lid that's near its seat climbs this many times as fast.
// Higher up, that would let it outrun the geyser that carries it.
const snap = 4
const near_seat = 800

pub type Height = Int where 0 <= it <= highest
type Speed = Int where -fastest <= it <= snap * fastest

// How hard the air and water below push up. It's negative when they suck.
pub type Push = Int where -strongest_push <= it <= strongest_push
pub const strongest_push = 100_000

pub type Lid {
  pub readonly weight: Weight,
  pub readonly height: Height = 0,
  pub readonly speed: Speed = 0,
}
  claim @height > 0 or @speed == 0

pub fn Lid.new(weight: Weight) -> Lid {
  claim result.weight == weight and result.height == 0

  Lid { weight }
}

pub fn Lid.is_shut(self) -> Bool { @height == 0 }

// A lid doesn't coast. It climbs as fast as it's pushed, and stops as soon as the push gives out.
pub fn Lid.step(edit self, push: Push) {
  // It rises only when the push from below exceeds its weight.
  claim if @height > old @height { push > @weight.kilograms }

  // Such a push always lifts it off its seat, and a weaker one never leaves it hanging in the air.
  claim if old @height == 0 and push > @weight.kilograms { @height > 0 }
  claim if old @height > 0 and push < @weight.kilograms { @height < old @height }
  claim @weight == old @weight

  kilograms = @weight.kilograms
  @speed = if push > kilograms {
    climb = min((liveliness * (push - kilograms)).ceil_div(kilograms), fastest)
    if @height < near_seat { snap * climb } else { climb }
  } else {
    max(min(@speed, 0) - (gravity * (kilograms - push)).ceil_div(kilograms), -fastest)
  }

  @height = (@height + @speed).clamp(0, highest)
  if @height == 0 { @speed = 0 }
}
