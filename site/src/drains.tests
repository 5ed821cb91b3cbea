import ./ground { Tile }
import ./lid { Weight }

// Rains on the third column of tiles.
fn pour(edit drains: Drains, steps: Int, drops_per_step: Int) {
  for step in 0..steps {
    for drop in 0..drops_per_step {
      drains.add_raindrop(point(8.0 + F64((step * drops_per_step + drop) % 13) * 0.3, -6.0))
    }

    drains.step()
  }
}

// A grate and a second shaft, which meet at the bottom.
fn u_bend(cover: Str) -> Drains {
  Drains(Ground.from_layout("..G.{cover}\n..#.#\n..#.#\n..#.#\n..###"))
}

fn in_second_shaft(fluid: Specks) -> Int {
  fluid.all.count(speck => speck.at.x > 16.0 and 0.0 < speck.at.y < 16.0)
}

test "air in a sealed tunnel stays there, at the open air's pressure" {
  var drains = Drains(Ground.from_layout("..\n.###"))
  pour(edit drains, 60, 0)
  expect (drains.air.entered, drains.air.left) == (96, 0)
  expect drains.flow.pressures[grid.cell(9, 5)].abs() < 0.2
}

test "rising water squeezes the air under a heavy lid into a pocket, and none gets out" {
  var drains = u_bend("H")
  pour(edit drains, 150, 2)
  for _ in 0..200 {
    pour(edit drains, 1, 1)
    expect drains.mouths[4].lift() == 0.0
    expect drains.escaped.all(speck => speck.at.x < 14.0)
  }

  expect in_second_shaft(drains.air) >= 128 and in_second_shaft(drains.water) > 20
  expect 30 < drains.mouths[4].push <= 130
}

test "the same water lifts a light lid, and drives the air out" {
  var drains = u_bend("L"), highest = 0.0
  for _ in 0..120 {
    pour(edit drains, 4, 2)
    highest = max(highest, drains.mouths[4].lift())
  }

  expect highest > 1.0 and in_second_shaft(drains.air) < 80
}

test "a vent lets the air out, and keeps the water in" {
  var drains = u_bend("V")
  for _ in 0..400 {
    // A speck's shade tells it from the others, such as those in the puddle over the vent.
    under_vent = drains.water.all
      .filter(speck => speck.at.x > 16.0 and 0.0 <= speck.at.y < 3.0)
      .map(speck => speck.shade)
    pour(edit drains, 1, 3)
    expect not drains.water.all.any(speck => speck.at.y < 0.0 and under_vent.has(speck.shade))
  }

  expect in_second_shaft(drains.air) < 30 and in_second_shaft(drains.water) > 200
}

test "rain that goes down a grate comes out in the canal, and every drop is counted" {
  var drains = Drains(Ground.from_layout("..G\n###")), spilled = 0
  for step in 0..400 {
    pour(edit drains, 1, if step < 100 { 2 } else { 0 })
    expect drains.spilled.all(speck => speck.at.x < 0.0)
    spilled += drains.spilled.size
  }

  expect drains.water.entered == 200 and drains.water.left == spilled > 150
}

test "digging a tile lets in its air, and filling it takes away just what was in it" {
  var plan = Ground.from_layout("..\n.#"), drains = Drains(plan)
  plan.dig(Tile { column: 5, row: 5 })
  drains.rebuild(plan)
  expect (drains.air.entered, drains.air.left) == (64, 0)

  plan.fill(Tile { column: 1, row: 1 })
  drains.rebuild(plan)
  expect (drains.air.entered, drains.air.left) == (64, 32)
  expect drains.air.all.all(speck => speck.at.x > 20.0)
}

test "a flooded drain with no outfall comes to rest once the rain stops" {
  var drains = u_bend("L")
  pour(edit drains, 600, 8)
  pour(edit drains, 900, 0)
  for _ in 0..120 {
    pour(edit drains, 1, 0)
    expect drains.mouths[4].lift() == 0.0
  }

  expect drains.water.all.count(speck => speck.at.y < -3.0) == 0
}

// A shaft under a lid, and a tunnel from its foot, with perhaps a second lid at the far end.
type Depth = Int where 1 <= it <= 4
type Length = Int where 0 <= it <= 4
data Cellar { depth: Depth, length: Length, near: Weight, far: Weight? }

fn Cellar.plan(self) -> Ground {
  var plan = Ground()
  for column in 2..=2 + @length { plan.dig(Tile { column, row: @depth - 1 }) }
  plan.set_cover(2, :lid(@near))
  if @far is some(weight) { plan.set_cover(2 + @length, :lid(weight)) }
  plan
}

// Drains that are full of still water from one row down.
fn flooded_from(plan: Ground, row: Int) -> Drains {
  var drains = Drains(plan)
  for tile in ground.all_tiles() {
    if tile.row >= row and plan.is_dug(tile) { drains.flood(tile) }
  }

  drains
}

// Half a second of rain on three columns of tiles. A deluge has 11 drops in each step.
type Drops = Int where 0 <= it <= 24
type Left = Int where 0 <= it <= 24
data Shower { drops: Drops, left: Left }
type Showers = List<Shower> where it.size <= 3

const soaking = Shower { drops: 24, left: 4 }

fn Shower.fall(self, edit drains: Drains, step: Int) {
  for drop in 0..@drops {
    drains.add_raindrop(point(F64(@left) + F64((step * @drops + drop) * 17 % 41) * 0.3, -6.0))
  }
}

fn underground(fluid: Specks) -> List<Speck> {
  fluid.all.filter(speck => speck.at.y >= 0.0 and speck.at.x > 4.0)
}

type Level = Int where 0 <= it <= 4

test "a still, sealed drain does just the same in any rain as in none" (
  cellar: Cellar,
  water_level: Level,
  showers: Showers,
) {
  set_time_limit(5m)
  var rainy = flooded_from(cellar.plan(), water_level), dry = copy rainy
  for shower in [soaking] + showers {
    for step in 0..30 {
      shower.fall(edit rainy, step)
      rainy.step()
      dry.step()
      expect rainy.mouths.all(mouth => mouth.lift() == 0.0)
      expect rainy.air.entered == dry.air.entered
      expect underground(rainy.water) == underground(dry.water) and rainy.air.all == dry.air.all

      // The rain may hold a lid down, but it never helps to lift one.
      for column, mouth in rainy.mouths { expect mouth.push <= dry.mouths[column].push }
    }
  }
}

test "water that drains from under a shut lid sucks in air, unless the lid is under water" {
  is_raining = each(false, true)
  var drains = Drains(Ground.from_layout("..H\n..#\n..#\n###"))
  for step in 0..90 {
    if step == 60 {
      for row in 0..4 { drains.flood(Tile { column: 2, row }) }
    }

    if is_raining { soaking.fall(edit drains, step) }
    drains.step()
    expect drains.mouths[2].lift() == 0.0
  }

  under_lid = drains.air.all.count(speck => speck.at.y < 4.0)
  expect if is_raining { under_lid == 0 } else { under_lid > 10 }
}

test "a lid that's under water lifts when the drain pushes hard enough" {
  var drains = u_bend("L"), was_under_water = false
  for step in 0..300 {
    Shower { drops: 16, left: 10 }.fall(edit drains, step)
    drains.step()
    if drains.mouths[4].lift() > 0.0 { break }
    was_under_water = [16, 17, 18, 19].all(x => drains.flow.is_wet(grid.cell(x, -1)))
  }

  expect was_under_water and drains.mouths[4].lift() > 0.0
}

// Drains that are full of water, all but `missing` specks.
fn nearly_full(plan: Ground, missing: Int) -> Drains {
  var drains = flooded_from(plan, 0)
  taken = drains.water.all[..missing].map(speck => speck.at)
  drains.water.remove_where(speck => taken.has(speck.at))
  drains
}

test "a lid sits still over a sealed pit that's one speck short of full" {
  var drains = nearly_full(Ground.from_layout("..L"), 1)
  for _ in 0..120 {
    drains.step()
    expect drains.mouths[2].lift() == 0.0
  }
}

type Shortfall = Int where 0 <= it <= 40

test "suction fills the gap in a sealed drain and no more, so it never throws a lone lid" (
  cellar: Cellar,
  missing: Shortfall,
) {
  set_time_limit(5m)
  var drains = nearly_full(cellar.plan(), missing)
  for _ in 0..90 {
    drains.step()

    // Between two shafts, the water can swing away from the gap and knock the other lid open.
    if drains.mouths.any(mouth => mouth.lift() > 0.0) {
      expect drains.mouths.count(mouth => mouth.lid is not none) == 2
      return
    }

    // A speck of air takes the room of two of water.
    expect drains.air.all.size <= missing / 2
  }

  expect drains.air.all.size >= missing / 2 - 1
}

test "vents breathe in and out under a flood just as on a dry street, and pass no water" (
  cellar: Cellar,
  showers: Showers,
) {
  set_time_limit(5m)
  var plan = cellar.plan()
  for column in [2, 2 + cellar.length] { plan.set_cover(column, :vent) }

  // The water in one shaft falls, which draws air in there and drives it out at the other.
  var rainy = Drains(plan)
  for row in 0..cellar.depth { rainy.flood(Tile { column: 2, row }) }
  var dry = copy rainy
  for shower in [soaking] + showers {
    for step in 0..30 {
      shower.fall(edit rainy, step)

      // The twin's rain falls in the canal, so that the two draw the same random numbers.
      for _ in 0..shower.drops { dry.add_raindrop(point(-20.0, -6.0)) }
      rainy.step()
      dry.step()
      expect rainy.air == dry.air and underground(rainy.water) == underground(dry.water)
      expect underground(rainy.water).size == 64 * cellar.depth
    }
  }
}

// Columns that are clear of both quays, and rows that are clear of the street.
type Inland = Int where 0 < it < ground.tiles_across - 1
type Buried = Int where 0 < it < ground.tiles_down

fn dig_tunnel(edit plan: Ground, row: Buried, from: Int, to: Int) {
  for column in min(from, to)..=max(from, to) { plan.dig(Tile { column, row }) }
}

// How far the pressure in a cell swings over the next three seconds.
fn swing(edit drains: Drains, at: grid.Cell) -> F64 {
  var lowest = 1000.0, highest = -1000.0
  for _ in 0..3 * 60 {
    drains.step()
    lowest = min(lowest, drains.flow.pressures[at])
    highest = max(highest, drains.flow.pressures[at])
  }

  highest - lowest
}

test "a bounce in the water dies away, however deep and long its drain is" (
  row: Buried,
  grate: Inland,
  dead_end: Inland,
) {
  set_time_limit(5m)
  var plan = Ground()
  dig_tunnel(edit plan, row, grate, dead_end)
  plan.set_cover(grate, :grate)
  var drains = flooded_from(plan, 1)

  // The water bounces as it first takes its own weight.
  at = grid.cell(dead_end * 4 + 1, row * 4 + 2)
  first = swing(edit drains, at)
  expect swing(edit drains, at) < 0.8 * first
}

test "after a dry spell, the last drops of a shower still run the length of the street to a grate" {
  var drains = Drains(Ground.from_layout("................................G"))
  pour(edit drains, 15 * 60, 0)
  pour(edit drains, 10, 2)
  pour(edit drains, 15 * 60, 0)
  expect drains.water.left == 0 and underground(drains.water).size == 20
}

test "a surge dies away, and a change to the ground starts another" {
  var drains = u_bend("L")
  pour(edit drains, 1, 1)
  pour(edit drains, 13 * 60, 0)
  expect not drains.runoff().is_surging

  var plan = copy drains.room.plan
  plan.set_cover(4, :lid(:heavy))
  drains.rebuild(plan)
  pour(edit drains, 11 * 60, 0)
  expect drains.runoff().is_surging
}

type Surplus = Int where 1 <= it <= 12

test "a lid over an overfull drain lets the surplus out, however little it is, and settles" (
  cellar: Cellar,
  water_level: Level,
  surplus: Surplus,
  is_air: Bool,
) {
  set_time_limit(5m)
  var drains = flooded_from(cellar.plan(), water_level)
  for k in 0..surplus {
    speck = Speck { at: point(8.2 + F64(k) * 0.3, 0.7) }
    if is_air { drains.air.add(speck) } else { drains.water.add(speck) }
  }

  pour(edit drains, 30 * 60, 0)
  for _ in 0..120 {
    drains.step()
    expect drains.mouths.all(mouth => mouth.lift() == 0.0)
  }
}
