import ./ground { Ground }
import ./space { Space }

fn tunnel() -> List<Region> { Space(Ground.from_layout("....\n.##.")).regions }

test "a speck in a tunnel counts once, however near a wall it is" (across: u8, down: u8) {
  (regions, at) = (tunnel(), point(4.0 + F64(across) / 32.0, 4.0 + F64(down) / 64.0))
  var field = Field()
  field.gather([Speck { at }], regions)

  var in_tunnel = 0.0
  for cell, count in field.counts {
    if regions[cell] == :drain { in_tunnel += count }
  }

  expect (in_tunnel - 1.0).abs() < 1e-9
}

test "two specks in one place both get back their mean velocity" {
  (regions, at) = (tunnel(), point(6.25, 5.75))
  var field = Field()
  field.gather(
    [Speck { at, velocity: point(2.0, -8.0) }, Speck { at, velocity: point(4.0, 0.0) }],
    regions,
  )
  expect field.current_at(regions, grid.cell(6, 5), at).after == point(3.0, -4.0)
}
