// Watches the lids: counts their hops, notices when they take turns, and hears them land.
import ./ground { Column, tiles_across }
import ./lid { Height, Weight }
import ./mouth { Mouth }

// A lid has hopped once it's this many cells high. Less than that is only a shiver.
const hop_height = 0.5

// A lid that has landed. `place` counts the lids to its left, and `fall` is how high it got.
pub data Clang { column: Column, place: Int, weight: Weight, fall: F64 }

// A run of hops that goes from each lid to the next along the street. `heading` is 1 or -1.
type Run { last_column: Int = 0, heading: Int = 1, length: Size = 0 }

// Takes the columns of the lids that hopped in one step. If there are several, none of them has
// taken a turn. The latest lid may hop again alone, which changes nothing.
fn Run.add(edit self, hopped: [Int], mouths: [Mouth]) {
  if hopped.size > 1 {
    @length = 0
    return
  }

  column = hopped.first() else return
  if @length > 0 and column == @last_column { return }
  heading = if column < @last_column { -1 } else { 1 }
  @length = if @length == 0 or has_lid_between(mouths, column, @last_column) {
    1
  } else if heading == @heading {
    @length + 1
  } else {
    2
  }

  (@last_column, @heading) = (column, heading)
}

fn has_lid_between(mouths: [Mouth], a: Int, b: Int) -> Bool {
  mouths[min(a, b) + 1..max(a, b)].any(mouth => mouth.lid is not none)
}

// What the lids have done so far. `heavy_peak` is the highest that a 130 kg lid has been.
pub data Score { hops: Int, hops_by_column: List<Int>, longest_run: Int, heavy_peak: Height }

// `peaks` has how high each column's lid has been since it left its seat.
pub type Dance {
  pub readonly hops: Int = 0,
  pub readonly longest_run: Int = 0,
  hops_by_column: List<Int> = List.filled(tiles_across, 0),
  heavy_peak: Height = 0,
  run: Run = Run {},
  peaks: List<F64> = List.filled(tiles_across, 0.0),
}
  // Every hop is some lid's.
  claim @hops == @hops_by_column.sum()

pub fn Dance.new() -> Dance { Dance {} }

pub fn Dance.in_turn(self) -> Int { @run.length }

pub fn Dance.score(self) -> Score {
  claim result.hops == @hops and result.hops_by_column.sum() == @hops

  Score {
    hops: @hops,
    hops_by_column: @hops_by_column,
    longest_run: @longest_run,
    heavy_peak: @heavy_peak,
  }
}

spec fn heavy_height(mouth: Mouth) -> Int {
  if mouth.lid is some(iron) and iron.weight.kilograms == 130 { iron.height } else { 0 }
}

// Call this after each step. It returns the lids that have just landed.
pub fn Dance.watch(edit self, mouths: [Mouth]) -> List<Clang> {
  // The peak is a height that a heavy lid has had, and none has been higher.
  claim @heavy_peak >= old @heavy_peak
    and every mouth in mouths { @heavy_peak >= heavy_height(mouth) }
  claim @heavy_peak == old @heavy_peak or any mouth in mouths { @heavy_peak == heavy_height(mouth) }

  // No run counts a hop that came at the same moment as another: only a lone hop can lengthen one.
  claim match @hops - old @hops {
    0 => @in_turn() == old @in_turn()
    1 => 1 <= @in_turn() <= old @in_turn() + 1
    else => @in_turn() == 0
  }

  claim @longest_run == max(old @longest_run, @in_turn())

  var clangs = List<Clang>(), hopped = List<Int>(), place = 0
  for column, mouth in mouths {
    invariant hopped.size == @hops - old @hops

    peak = @peaks[column]
    @peaks[column] = if mouth.lift() == 0.0 { 0.0 } else { max(peak, mouth.lift()) }
    iron = mouth.lid else continue
    if iron.weight == :heavy { @heavy_peak = max(@heavy_peak, iron.height) }
    if peak < hop_height <= mouth.lift() {
      hopped.push(column)
      @hops_by_column[column] += 1
      @hops += 1
    }

    if peak > 0.0 and iron.is_shut() {
      clangs.push(Clang { column, place, weight: iron.weight, fall: peak })
    }

    place += 1
  }

  @run.add(hopped, mouths)
  @longest_run = max(@longest_run, @run.length)
  clangs
}
