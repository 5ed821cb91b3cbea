import ./ground { Ground }
import ./specks { point }
import ./airways { passages_of }
import ./flow

fn haze_of(drains: Drains) -> Haze {
  var haze = Haze()
  haze.update(passages_of(drains))
  haze
}

fn is_wet(drains: Drains, at: Cell) -> Bool { flow.wet_cells(drains.room, drains.water.all)[at] }

test "air is trapped under a shut lid, but not under a grate or a vent, or beside an outfall" {
  drains = Drains(Ground.from_layout("..L.G.V\n#.#.#.#"))
  haze = haze_of(drains)
  expect [2, 10, 18, 26].map(x => haze.cells[grid.cell(x, 6)] > 0) == [false, true, false, false]
  expect haze.count_trapped(drains) == 64
}

test "water in a bend traps the air beyond it, until the lid lifts" {
  var drains = Drains(Ground.from_layout("..G.L\n..#.#\n..#.#\n..#.#\n..###"))
  under_lid = grid.cell(18, 1)
  var states = List<Bool>()
  for step in 0..400 {
    for drop in 0..2 {
      drains.add_raindrop(point(8.0 + F64((step * 2 + drop) % 13) * 0.3, -6.0))
    }

    drains.step()
    is_hazy = haze_of(drains).cells[under_lid] > 0
    if states.last() != is_hazy { states.push(is_hazy) }
    if drains.mouths[4].lift() > 0.5 and not is_wet(drains, grid.cell(18, -1)) {
      expect not is_hazy
    }
  }

  expect states[..3] == [false, true, false]
}

test "a plug of water that's dug out traps nothing, even before the next step" {
  var plan = Ground.from_layout("..G\n..#\n..#"), drains = Drains(plan)
  plug = ground.Tile { column: 2, row: 1 }
  drains.flood(plug)
  drains.step()
  expect haze_of(drains).count_trapped(drains) > 0

  plan.fill(plug)
  drains.rebuild(plan)
  plan.dig(plug)
  drains.rebuild(plan)
  expect haze_of(drains).count_trapped(drains) == 0
}

test "a puddle blocks a grate, but not a vent" {
  var drains = Drains(Ground.from_layout("..G.V\n..#.#"))
  for k in 0..24 * 8 {
    drains.add_raindrop(point(8.25 + F64(k / 8) / 2.0, -0.25 - F64(k % 8) / 2.0))
  }

  drains.step()
  expect [10, 18].map(x => haze_of(drains).cells[grid.cell(x, 6)] > 0) == [true, false]
}

test "water in the drain cuts air off from a vent" {
  var drains = Drains(Ground.from_layout("..V\n..#\n..#"))
  drains.flood(ground.Tile { column: 2, row: 1 })
  drains.step()
  expect [1, 10].map(y => haze_of(drains).cells[grid.cell(10, y)] > 0) == [false, true]
}

test "a puddle blocks a raised lid" {
  var drains = Drains(Ground.from_layout("..G.L\n..#.#\n..#.#\n..#.#\n..###")), blocked_steps = 0
  for step in 0..200 {
    for drop in 0..16 {
      drains.add_raindrop(point(10.0 + F64((step * 16 + drop) % 41) * 0.3, -6.0))
    }

    drains.step()
    below = grid.cell(18, 0)
    if drains.mouths[4].lift() > 0.5 and is_wet(drains, below - 1) and not is_wet(drains, below) {
      expect passages_of(drains)[below] == :air
      blocked_steps += 1
    }
  }

  expect blocked_steps > 0
}

test "an outfall at either quay is a way out, until the water outside it stands in the way" {
  (column, inside, outside): (ground.Column, Int, F64) = each((0, 0, -0.5), (35, 143, 144.5))
  var plan = Ground()
  plan.dig(ground.Tile { column, row: 1 })
  var drains = Drains(plan)
  expect [4, 5, 6, 7].map(y => passages_of(drains)[grid.cell(inside, y)])
    == [:air, :air, :exit, :exit]

  // Rain can't start below the street, so this pours it past the quay.
  var was_blocked = false
  for _ in 0..30 {
    for k in 0..6 { drains.add_raindrop(point(outside, -0.1 - F64(k) * 0.1)) }
    drains.step()
    if haze_of(drains).count_trapped(drains) > 0 { was_blocked = true }
  }

  expect was_blocked
}
