// A slow, plain version of README.md's rule for trapped air. It works from the specks, the tiles
// and the lids, and shares no code with the marks that it checks.
import ./drains { Drains }
import ./ground { Ground, Tile }
import ./snapshot { Snapshot }
import ./specks { Point }

// A cell, as the x and y of its top left corner.
pub type Square = (Int, Int)
pub type Stuff = sky | soil | tunnel

pub fn square_of(at: Point) -> Square {
  (at.x.floor().to_int_clamped(), at.y.floor().to_int_clamped())
}

pub fn stuff_at(plan: Ground, square: Square) -> Stuff {
  (x, y) = square
  if y < 0 or x < 0 or x >= 144 { return :sky }
  if y < 36 and plan.is_dug(Tile { column: x / 4, row: y / 4 }) { :tunnel } else { :soil }
}

// How many specks of water are in each cell that's in the ground or touches it.
pub type Soaking { specks: List<F64> = List.filled(146 * 37, 0.0) }

fn place_of(square: Square) -> Int? {
  (x, y) = square
  if -1 <= x <= 144 and -1 <= y < 36 { (x + 1) * 37 + y + 1 } else { none }
}

// A speck is spread over a square that's the size of a cell, and is pushed clear of any wall or
// opening. Four of them fill a cell.
pub fn Soaking.of(drains: Drains) -> Soaking {
  var soaking = Soaking {}
  plan = drains.room.plan
  for speck in drains.water.all {
    (x, y) = square_of(speck.at)
    if x < -1 or x > 144 or y < -2 { continue }
    (across, down) = (speck.at.x - F64(x) - 0.5, speck.at.y - F64(y) - 0.5)
    (next_x, next_y) =
      (x + (if across < 0.0 { -1 } else { 1 }), y + (if down < 0.0 { -1 } else { 1 }))
    own = stuff_at(plan, (x, y))
    over_x = if stuff_at(plan, (next_x, y)) == own { across.abs() } else { 0.0 }
    over_y = if stuff_at(plan, (x, next_y)) == own { down.abs() } else { 0.0 }
    soaking.add((x, y), (1.0 - over_x) * (1.0 - over_y))
    soaking.add((next_x, y), over_x * (1.0 - over_y))
    soaking.add((x, next_y), (1.0 - over_x) * over_y)
    soaking.add((next_x, next_y), over_x * over_y)
  }

  soaking
}

fn Soaking.add(edit self, square: Square, share: F64) {
  if place_of(square) is some(place) { @specks[place] += share }
}

pub fn Soaking.is_dry(self, square: Square) -> Bool {
  @specks[place_of(square) else panic("it's too far from the ground")] < 2.0
}

fn opens_on_sky(drains: Drains, soaking: Soaking, square: Square) -> Bool {
  (x, y) = square
  is_open_above = y == 0 and match drains.room.plan.covers[x / 4] {
    :paving => false
    :vent => true
    :grate => soaking.is_dry((x, -1))
    :lid(_) => drains.mouths[x / 4].lift() > 0.1 and soaking.is_dry((x, -1))
  }

  is_open_above
    or (x == 0 and y % 4 >= 2 and soaking.is_dry((-1, y)))
    or (x == 143 and y % 4 >= 2 and soaking.is_dry((144, y)))
}

pub fn trapped_squares(drains: Drains) -> Set<Square> {
  soaking = Soaking.of(drains)
  var trapped = Set<Square>(), frontier = List<Square>()
  for tile in ground.all_tiles().filter(tile => drains.room.plan.is_dug(tile)) {
    for k in 0..16 {
      square: Square = (tile.column * 4 + k % 4, tile.row * 4 + k / 4)
      if not soaking.is_dry(square) { continue }
      if opens_on_sky(drains, soaking, square) {
        frontier.push(square)
      } else {
        trapped.add(square)
      }
    }
  }

  while frontier.pop() is some((x, y)) {
    for next in [(x - 1, y), (x + 1, y), (x, y - 1), (x, y + 1)] {
      if trapped.swap_remove(next) { frontier.push(next) }
    }
  }

  trapped
}

// Every cell and speck of trapped air has to glow and be counted, and nothing else may.
pub fn expect_true_marks(drains: Drains, seen: Snapshot, count: Int) {
  trapped = trapped_squares(drains)
  expect seen.glows.size == trapped.size
  expect seen.glows.all(glow => glow.haze > 0.0 and trapped.has(square_of(glow.at.to_f64())))

  are_trapped = drains.air.all.map(speck => trapped.has(square_of(speck.at)))
  expect seen.air.map(bubble => bubble.haze > 0.0) == are_trapped
  expect count == are_trapped.count(is_trapped => is_trapped)
}
