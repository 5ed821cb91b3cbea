// After a trial, each lid that hopped is labeled with its hops.
import shading { Camera2d }
import ./ground { Column }
import ./specks { point }
import ./verdict { Verdict }

// Labels are up to three tiles wide on a phone, so closer ones are stacked in tiers.
const tiers = 3

// How far above the street a label's stem starts, in cells.
const clearance = 1.5

data Label { key column: Column, hops: Int, tier: Int }

fn labels_for(hops_by_column: [Int]) -> List<Label> {
  var labels = List<Label>()
  for column, hops in hops_by_column {
    if hops == 0 { continue }
    tier = if labels.last() is some(last) and column - last.column < tiers {
      (last.tier + 1) % tiers
    } else {
      0
    }

    labels.push(Label { column, hops, tier })
  }

  labels
}

pub view HopLabels(given: Verdict, camera: Camera2d) {
  <ul class="labels" aria-label="Each lid's hops">
    for label in labels_for(given.hops_by_column) {
      foot = (ground.mouth_of(label.column) - point(0.0, clearance)).to_f32()
      percent = (foot - camera.top_left) / camera.size * 100.0
      <li
        aria-label="Tile {label.column + 1}: {label.hops.with_noun("hop")}"
        style.left="{percent.x}%"
        style.top="{percent.y}%"
        style.z-index="{tiers - label.tier}"
        style.padding-bottom="{0.3 + 1.2 * F64(label.tier)}em"
      >
        <span>"{label.hops}"</span>
      </li>
    }
  </ul>
}
