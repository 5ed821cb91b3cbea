// Watches the lids: counts their hops, notices when they take turns, and hears them land.
import ./ground { Column, tiles_across }
import ./lid { Weight }
import ./mouth { Mouth }

// A lid has hopped once it's this many cells high. Less than that is only a shiver.
const hop_height = 0.5

// A lid that has landed. `place` counts the lids to its left, and `fall` is how high it got.
pub data Clang { column: Column, place: Int, weight: Weight, fall: F64 }

// A run of hops that goes from each lid to the next along the street. `heading` is 1 or -1.
type Run { last_place: Int = 0, heading: Int = 1, length: Int = 0 }

// A lid may hop again without breaking the run.
fn Run.add(edit self, place: Int) {
  stride = place - @last_place
  @length = if @length == 0 or stride.abs() > 1 {
    1
  } else if stride == 0 {
    @length
  } else if stride == @heading {
    @length + 1
  } else {
    2
  }

  @last_place = place
  if stride != 0 { @heading = stride }
}

// `peaks` has how high each column's lid has been since it left its seat.
pub type Dance {
  pub readonly hops: Int = 0,
  pub readonly longest_run: Int = 0,
  run: Run = Run {},
  peaks: List<F64> = List.filled(tiles_across, 0.0),
}

pub fn Dance.new() -> Dance { Dance {} }

pub fn Dance.in_turn(self) -> Int { @run.length }

// Call this after each step. It returns the lids that have just landed.
pub fn Dance.watch(edit self, mouths: [Mouth]) -> List<Clang> {
  var clangs = List<Clang>(), place = 0
  for column, mouth in mouths {
    peak = @peaks[column]
    @peaks[column] = if mouth.lift() == 0.0 { 0.0 } else { max(peak, mouth.lift()) }
    iron = mouth.lid else continue
    if peak < hop_height <= mouth.lift() { @count_hop(place) }
    if peak > 0.0 and iron.is_shut() {
      clangs.push(Clang { column, place, weight: iron.weight, fall: peak })
    }

    place += 1
  }

  clangs
}

fn Dance.count_hop(edit self, place: Int) {
  @hops += 1
  @run.add(place)
  @longest_run = max(@longest_run, @run.length)
}
