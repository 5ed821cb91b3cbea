// Helpers that use the tools as a player would. Tiles and rows are counted from 1, from the left
// and from the street down.
import ./challenges { Challenge, Refusal }
import ./ground { Ground }
import ./specks { Point, point }
import ./street { Street }
import ./tools { Tool }

pub fn middle_of(tile: Int, row: Int) -> Point {
  point(F64(tile) * 4.0 - 2.0, F64(row) * 4.0 - 2.0)
}

pub fn tiles_in(plan: Ground) -> Int { plan.dug.count(is_dug => is_dug) }

pub data Easel { street: Street, plan: Ground }

pub fn Easel.new(challenge: Challenge) -> Easel {
  Easel { street: :challenge(challenge), plan: challenge.scene.plan() }
}

// Bare Street, which has no kit to keep to.
pub fn Easel.bare() -> Easel { Easel { street: :free(:bare), plan: Ground() } }

pub fn Easel.challenge(self) -> Challenge {
  @street.as_challenge() else panic("it's a free street")
}

pub fn Easel.click(edit self, tool: Tool, tile: Int, row: Int = 1) -> ignorable Refusal? {
  tool.press(edit @plan, middle_of(tile, row), challenge: @street.as_challenge())
}

pub fn Easel.drag(edit self, tool: Tool, from: (Int, Int), to: (Int, Int)) -> ignorable Refusal? {
  tool.drag(
    edit @plan,
    middle_of(from.0, from.1),
    middle_of(to.0, to.1),
    challenge: @street.as_challenge(),
  )
}

// Digs all of a block, from its first tile and row to its last.
pub fn Easel.dig(edit self, tiles: (Int, Int), rows: (Int, Int)) {
  for row in rows.0..=rows.1 { @drag(:dig, (tiles.0, row), (tiles.1, row)) }
}

// A drawing that wins.
pub fn Easel.solved(challenge: Challenge) -> Easel {
  var easel = Easel(challenge)
  match challenge {
    :quiet_night => for tile in [12, 25] { easel.click(:vent, tile) }
    :old_faithful => {
      easel.drag(:dig, (19, 5), (23, 5))
      easel.click(:grate, 19)
      for _ in 0..3 { easel.click(:lid, 23) }
    }
    :hush_the_square => {
      easel.drag(:dig, (9, 4), (11, 4))
      easel.drag(:dig, (26, 4), (28, 4))
      easel.drag(:dig, (1, 8), (7, 8))
      for tile in [11, 26] { easel.click(:vent, tile) }
    }
    :hush_the_row => {
      easel.drag(:dig, (13, 2), (33, 2))
      easel.drag(:dig, (1, 7), (3, 7))
      easel.click(:vent, 21)
    }
    :conga_line => {
      easel.drag(:dig, (14, 3), (29, 3))
      easel.click(:grate, 14)
      for tile in 17..=29 by 3 {
        for _ in 0..2 { easel.click(:lid, tile) }
      }
    }
  }

  easel
}
