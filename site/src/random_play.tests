// Drains and storms that a player might make, each drawn from a seed.
import random { Rng }
import ./easel { tiles_in }
import ./ground { Cover, Ground, Tile }

const covers: List<Cover> = [:grate, :grate, :vent, :lid(:light), :lid(:medium), :lid(:heavy)]

fn any_dug_tile(edit rng: Rng, plan: Ground) -> Tile {
  dug = ground.all_tiles().filter(tile => plan.is_dug(tile))
  dug[rng.below(dug.size)]
}

fn dig_between(edit plan: Ground, from: Tile, to: Tile) {
  for column in min(from.column, to.column)..=max(from.column, to.column) {
    for row in min(from.row, to.row)..=max(from.row, to.row) { plan.dig(Tile { column, row }) }
  }
}

// Adds a tunnel, a shaft, a vault, an outfall or a cover to what's been dug.
fn branch_out(edit rng: Rng, edit plan: Ground) {
  from = any_dug_tile(edit rng, plan)
  (across, down) = match rng.below(9) {
    0..=2 => (rng.below(21) - 10, 0)
    3 | 4 => (0, rng.below(11) - 5)
    5 => (rng.below(7) - 3, rng.below(5) - 2)
    else => {
      if not plan.is_dug(Tile { column: from.column, row: 0 }) {
        plan.set_cover(from.column, covers[rng.below(covers.size)])
      }

      return
    }
  }

  to = Tile { column: (from.column + across).clamp(0, 35), row: (from.row + down).clamp(0, 8) }
  dig_between(edit plan, from, to)
}

// A branching drain, with at least one grate and one lid. It may reach a quay by chance, and is
// sure to with `needs_outfall`.
pub fn any_plan(edit rng: Rng, needs_outfall: Bool) -> Ground {
  var plan = Ground()
  (grate, row) = (rng.below(36), 1 + rng.below(8))
  length = 2 + rng.below(14)
  lid_column = if grate < 18 { grate + length } else { grate - length }
  dig_between(edit plan, Tile { column: grate, row }, Tile { column: lid_column, row })
  plan.set_cover(grate, :grate)
  plan.set_cover(lid_column, covers[3 + rng.below(3)])
  if needs_outfall {
    from = any_dug_tile(edit rng, plan)
    dig_between(edit plan, from, Tile { ..from, column: if from.column < 18 { 0 } else { 35 } })
  }

  grow(edit rng, edit plan, rng.below(24))
  plan
}

pub fn grow(edit rng: Rng, edit plan: Ground, times: Int) {
  for _ in 0..times { branch_out(edit rng, edit plan) }
}

// Somewhere over the drain.
pub fn any_cloud_x(edit rng: Rng, plan: Ground) -> F64 {
  ground.mouth_of(any_dug_tile(edit rng, plan).column).x
}

// Digs a little more, fills in a tile, or changes a cover.
pub fn meddle(edit rng: Rng, edit plan: Ground) {
  tile = any_dug_tile(edit rng, plan)
  match rng.below(3) {
    0 => branch_out(edit rng, edit plan)
    1 if tiles_in(plan) > 1 => plan.fill(tile)
    else => plan.set_cover(tile.column, covers[rng.below(covers.size)])
  }
}
