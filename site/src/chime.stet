// The note that a lid rings when it lands. The lids climb a pentatonic scale from left to right, so
// any tune is bearable, and hopping in turn plays a run.
import ./dance { Clang }
import ./grid
import ./ground

const lowest_hertz = 262.0
const semitones = [0.0, 2.0, 4.0, 7.0, 9.0]

// `loudness` runs from 0.0 to 1.0, and `pan` from -1.0 on the left to 1.0 on the right.
pub data Chime { hertz: F64, loudness: F64, seconds: F64, pan: F64 }

// The scale starts again after two octaves. A heavier lid rings for longer.
pub fn Chime.of(clang: Clang) -> Chime {
  degree = clang.place.floor_mod(10)
  Chime {
    hertz: lowest_hertz * 2.0.pow(F64(degree / 5) + semitones[degree % 5] / 12.0),
    loudness: min(clang.fall / 4.0, 1.0).sqrt(),
    seconds: 0.4 + F64(clang.weight.kilograms) / 130.0,
    pan: ground.mouth_of(clang.column).x / F64(grid.street_length) * 2.0 - 1.0,
  }
}
