import ./easel { Easel }
import ./ground
import ./tools { Tool }

fn left(easel: Easel) -> Kit { easel.challenge().kit_left(easel.plan) }

// The tiles that the player has dug, counted from 1.
fn added(easel: Easel) -> List<(Int, Int)> {
  own_works = easel.challenge().scene.plan()
  ground.all_tiles()
    .filter(tile => easel.plan.is_dug(tile) and not own_works.is_dug(tile))
    .map(tile => (tile.column + 1, tile.row + 1))
}

// The kit is given as its tiles, grates, lids and vents.
fn terms(challenge: Challenge) -> (Text, Text, List<Int>, Goal) {
  whole = left(Easel(challenge))
  (challenge.title, challenge.scene.title, Part.all.map(part => whole.count(part)), challenge.goal)
}

test terms {
  :quiet_night     => ("Quiet Night", "Sleepless Street", [6, 0, 0, 2], :no_hops)
  :old_faithful    => ("Old Faithful", "Bare Street", [15, 1, 1, 0], :heavy_lid_reaches(6))
  :hush_the_square => ("Hush the Square", "Geyser Square", [24, 0, 0, 2], :no_hops)
  :hush_the_row    => ("Hush the Row", "Cloudburst Row", [24, 0, 0, 1], :no_hops)
  :conga_line      => ("Conga Line", "Bare Street", [50, 2, 5, 1], :in_turn(4))
}

test "what the kit can't afford, or would alter the street's own works, changes nothing" {
  var easel = Easel(:quiet_night)
  expect easel.click(:vent, 13) is none and left(easel) == Kit { tiles: 2, vents: 1 }

  before = copy easel
  expect easel.click(:vent, 24) == :too_few(:tile, 4, 2)
  expect easel.click(:vent, 3) == :own_works and easel.click(:lid, 3) == :own_works
  expect easel.click(:fill, 6, row: 3) == :own_works and easel.click(:fill, 17) == :own_works
  expect easel.click(:dig, 15) == :too_few(:lid, 1, 0)
  expect easel.click(:grate, 13) == :too_few(:grate, 1, 0)
  expect easel == before
}

test "a stroke skips the tiles that it can't afford, and goes on" {
  var easel = Easel(:quiet_night)
  expect easel.drag(:dig, (1, 1), (1, 3)) == :too_few(:lid, 1, 0)
  expect easel.drag(:dig, (2, 5), (8, 5)) == :too_few(:tile, 1, 0)
  expect added(easel) == [(1, 2), (1, 3), (2, 5), (3, 5), (4, 5), (5, 5)]

  // The street's own tiles are free to pass through, and Fill goes round them.
  expect easel.drag(:dig, (3, 3), (12, 3)) is none
  expect easel.drag(:fill, (12, 3), (1, 3)) == :own_works and left(easel).tiles == 1
}

test "breaking through costs a lid, a weight is free, and what's replaced or filled comes back" {
  var easel = Easel(:old_faithful)
  easel.drag(:dig, (5, 1), (5, 2))
  expect left(easel) == Kit { tiles: 13, grates: 1 }
  expect easel.click(:lid, 5) is none and easel.plan.covers[4] == :lid(:medium)
  expect left(easel) == Kit { tiles: 13, grates: 1 }

  easel.click(:grate, 5)
  expect left(easel) == Kit { tiles: 13, lids: 1 }
  easel.drag(:fill, (5, 1), (5, 2))
  expect left(easel) == Challenge.old_faithful.kit()
}

test "a cover and its shaft can take the kit's last tile, and need no lid" {
  var easel = Easel(:quiet_night)
  easel.click(:vent, 12)
  expect easel.click(:vent, 24) is none and left(easel) == Kit {}
}

type Across = Int where 0 <= it <= 37
type Down = Int where 0 <= it <= 10
data Stroke { tool: Tool, from: (Across, Down), to: (Across, Down) }

test "whatever is drawn, the street's works stand, and the kit and the additions add up" (
  challenge: Challenge,
  strokes: List<Stroke>,
) {
  var easel = Easel(challenge)
  own_works = challenge.scene.plan()
  for Stroke { tool, from, to } in strokes {
    easel.click(tool, from.0, row: from.1)
    easel.drag(tool, (from.0, from.1), (to.0, to.1))

    var unused = Kit { ..challenge.kit(), tiles: challenge.kit().tiles - added(easel).size }
    for column, cover in easel.plan.covers {
      match (own_works.covers[column], cover) {
        (:paving, :grate) => unused.grates -= 1
        (:paving, :lid(_)) => unused.lids -= 1
        (:paving, :vent) => unused.vents -= 1
        (own, _) => expect cover == own
      }
    }

    expect ground.all_tiles().all(tile => easel.plan.is_dug(tile) or not own_works.is_dug(tile))
    expect left(easel) == unused and Part.all.all(part => unused.count(part) >= 0)
    expect challenge.allows(easel.plan)
  }
}
