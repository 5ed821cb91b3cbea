// Helpers that use the tools as a player would. Tiles and rows are counted from 1, from the left
// and from the street down.
import ./challenges { Challenge, Refusal }
import ./ground { Ground }
import ./specks { Point, point }
import ./tools { Tool }

pub fn middle_of(tile: Int, row: Int) -> Point {
  point(F64(tile) * 4.0 - 2.0, F64(row) * 4.0 - 2.0)
}

pub data Easel { challenge: Challenge, plan: Ground }

pub fn Easel.new(challenge: Challenge) -> Easel {
  Easel { challenge, plan: challenge.scene.plan() }
}

pub fn Easel.click(edit self, tool: Tool, tile: Int, row: Int = 1) -> ignorable Refusal? {
  tool.press(edit @plan, middle_of(tile, row), challenge: @challenge)
}

pub fn Easel.drag(edit self, tool: Tool, from: (Int, Int), to: (Int, Int)) -> ignorable Refusal? {
  tool.drag(edit @plan, middle_of(from.0, from.1), middle_of(to.0, to.1), challenge: @challenge)
}
