// What the player can do to the ground.
import ./challenges { Challenge, Refusal }
import ./ground { Column, Cover, Ground, Tile }
import ./lid { Weight }
import ./specks { Point, point }

pub table Tool | label: Str | key: Str | hint: Str {
  dig          | "Dig"      | "d"      | "Drag underground to dig. A tunnel that reaches a quay drains into the canal."
  fill         | "Fill"     | "f"      | "Drag underground to fill a tunnel in."
  lid          | "Lid"      | "l"      | "Click the street to set a lid, and click a lid to make it heavier: 40, 80 or 130 kg."
  grate        | "Grate"    | "g"      | "Click the street to set a grate. The rain runs to the nearest one."
  vent         | "Vent"     | "v"      | "Click the street to set a vent, which lets air out but not water."
}

// Applies a tool where the pointer goes down. In a challenge, it may be refused.
pub fn Tool.press(
  self,
  edit plan: Ground,
  at: Point,
  challenge: Challenge? = none,
) -> ignorable Refusal? {
  claim if challenge is some(rules) and rules.allows(old plan) { rules.allows(plan) }

  // A cover that's refused leaves no shaft.
  claim if self is :lid | :grate | :vent and result is not none { plan == old plan }

  if self is :dig | :fill { return @drag(edit plan, at, at, challenge) }
  column = try Column.of(ground.tiles_to(at.x))
  Work.set_cover(column, try @cover_after(plan.covers[column])).attempt(edit plan, challenge)
}

// Digs or fills along a stroke. It goes in steps across and down, since nothing flows between two
// tiles that meet only at a corner. It skips the tiles that are refused, and gives the first
// reason.
pub fn Tool.drag(
  self,
  edit plan: Ground,
  from: Point,
  to: Point,
  challenge: Challenge? = none,
) -> ignorable Refusal? {
  claim if challenge is some(rules) and rules.allows(old plan) { rules.allows(plan) }

  if self != :dig and self != :fill { return none }
  steps = ((to - from).length() + 1.0).to_int_clamped(1, 1000)
  var last = from, first_refusal: Refusal? = none
  for step in 0..=steps {
    next = from.mix(to, F64(step) / F64(steps))
    for at in [point(next.x, last.y), next] {
      tile = ground.tile_at(at) else continue
      work: Work = if self == :dig { :dig(tile) } else { :fill(tile) }
      refusal = work.attempt(edit plan, challenge)
      if first_refusal is none { first_refusal = refusal }
    }

    last = next
  }

  first_refusal
}

// A change that's made whole or not at all.
type Work = dig(Tile) | fill(Tile) | set_cover(Column, Cover)

fn Work.done_on(self, plan: Ground) -> Ground {
  var changed = copy plan
  match self {
    :dig(tile) => changed.dig(tile)
    :fill(tile) => changed.fill(tile)
    :set_cover(column, cover) => changed.set_cover(column, cover)
  }

  changed
}

fn Work.attempt(self, edit plan: Ground, challenge: Challenge?) -> Refusal? {
  // It's refused just when a challenge doesn't allow the outcome, and then nothing changes.
  claim (result is none) == (if challenge is some(rules) { rules.allows(@done_on(old plan)) })
  claim plan == (if result is none { @done_on(old plan) } else { old plan })

  changed = @done_on(plan)
  if challenge is some(rules) and rules.refusal(plan, changed) is some(why) { return why }
  plan = changed
  none
}

// The cover that a tool puts in place of another. It's none for the tools that set no cover.
pub fn Tool.cover_after(self, cover: Cover) -> Cover? {
  match self {
    :dig | :fill => none
    :grate => :grate
    :vent => :vent
    :lid => :lid(if cover is :lid(weight) { next_weight(weight) } else { :light })
  }
}

table next_weight(weight: Weight) -> Weight {
  :light  => :medium
  :medium => :heavy
  :heavy  => :light
}
