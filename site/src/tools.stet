// What the player can do to the ground.
import ./ground { Column, Cover, Ground }
import ./lid { Weight }
import ./specks { Point, point }

pub table Tool | label: Str | key: Str | hint: Str {
  dig          | "Dig"      | "d"      | "Drag underground to dig. A tunnel that reaches a quay drains into the canal."
  fill         | "Fill"     | "f"      | "Drag underground to fill a tunnel in."
  lid          | "Lid"      | "l"      | "Click the street to set a lid, and click a lid to make it heavier: 40, 80 or 130 kg."
  grate        | "Grate"    | "g"      | "Click the street to set a grate. The rain runs to the nearest one."
  vent         | "Vent"     | "v"      | "Click the street to set a vent, which lets air out but not water."
}

// Applies a tool where the pointer goes down.
pub fn Tool.press(self, edit plan: Ground, at: Point) {
  @drag(edit plan, at, at)
  column = Column.of(ground.tiles_to(at.x)) else return
  if @cover_after(plan.covers[column]) is some(cover) { plan.set_cover(column, cover) }
}

// Digs or fills along a stroke. It goes in steps across and down, since nothing flows between two
// tiles that meet only at a corner.
pub fn Tool.drag(self, edit plan: Ground, from: Point, to: Point) {
  if self != :dig and self != :fill { return }
  steps = ((to - from).length() + 1.0).to_int_clamped(1, 1000)
  var last = from
  for step in 0..=steps {
    next = from.mix(to, F64(step) / F64(steps))
    for at in [point(next.x, last.y), next] {
      tile = ground.tile_at(at) else continue
      if self == :dig { plan.dig(tile) } else { plan.fill(tile) }
    }

    last = next
  }
}

// The cover that a tool puts in place of another. It's none for the tools that set no cover.
pub fn Tool.cover_after(self, cover: Cover) -> Cover? {
  match self {
    :dig | :fill => none
    :grate => :grate
    :vent => :vent
    :lid => :lid(if cover is :lid(weight) { next_weight(weight) } else { :light })
  }
}

table next_weight(weight: Weight) -> Weight {
  :light  => :medium
  :medium => :heavy
  :heavy  => :light
}
