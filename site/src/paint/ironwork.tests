import ../lid { Weight }
import ../mouth { Draft, Mouth }

// The colors at a hundred points along a lid's strip, with the lid on its seat.
fn strip_under(weight: Weight, kilograms: Int) -> List<Rgba> {
  var mouth = Mouth(:lid(weight))
  mouth.step(Draft { pressure: F64(kilograms) / 10.0 })
  fitting = Fitting { ..Fitting.of(0, mouth) else panic("it has a lid"), lift: 0.0 }
  y: F32 = match weight {
    :light => -0.12
    :medium => -0.28
    :heavy => -0.48
  }

  stage = Stage { pixel: 0.001, time: 0.0, storm: 0.0, cloud_x: 0.0 }
  List.filled_by(100, k => color_at(stage, fitting, vec2(2.0 + (F32(k) - 49.5) * 0.038, y)))
}

// The answer is the percentage of the strip that's lit, and whether it's white.
fn reading(weight: Weight, kilograms: Int) -> (Int, Bool) {
  strip = strip_under(weight, kilograms)
  is_lit = strip.map(color => color.r > 0.9)
  expect is_lit == is_lit.reversed() and strip.all(color => color.r > 0.9 or color.r < 0.05)
  (is_lit.count(lit => lit), strip.any(color => color.b > 0.5))
}

test reading {
  :light, -20 => (0, false)
  :light, 0   => (0, false)
  :light, 20  => (50, false)
  :medium, 16 => (20, false)
  :light, 39  => (98, false)
  :light, 40  => (100, true)
  :medium, 40 => (50, false)
  :medium, 80 => (100, true)
  :heavy, 39  => (30, false)
  :heavy, 104 => (80, false)
  :heavy, 130 => (100, true)
  :heavy, 500 => (100, true)
}
