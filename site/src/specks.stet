// The specks of one fluid, and the count of those that have come and gone. Other modules can move a
// speck, but they can only add or remove one through the methods that count it.
import vectors

pub type Point = vectors.Vec2<F64>

pub inline fn point(x: F64, y: F64) -> Point { vectors.vec2(x, y) }

// `shade` is a number from 0.0 to 1.0 that never changes, so that specks don't all look alike.
pub data Speck { at: Point, velocity: Point = point(0.0, 0.0), shade: F64 = 0.5 }

pub type Specks {
  pub readonly all: List<Speck> = [],
  pub readonly entered: Int = 0,
  pub readonly left: Int = 0,
}
  // Every speck that has entered is either still here or has been counted as it left.
  claim @entered == @all.size + @left
  claim @left >= 0

pub fn Specks.new() -> Specks {
  claim result.entered == 0

  Specks {}
}

pub fn Specks.add(edit self, speck: Speck) {
  claim @entered == old @entered + 1 and @left == old @left
  claim identical(@all, old @all + [speck])

  @all.push(speck)
  @entered += 1
}

// Returns the specks that left.
pub fn Specks.remove_where(edit self, is_leaving: pure fn(Speck) -> Bool) -> ignorable List<Speck> {
  claim identical(result, (old @all).filter(is_leaving))
  claim identical(@all, (old @all).filter(speck => not is_leaving(speck)))
  claim @left == old @left + result.size and @entered == old @entered

  leaving = @all.filter(is_leaving)
  @all.retain(speck => not is_leaving(speck))
  @left += leaving.size
  leaving
}

pub fn Specks.move_each(edit self, move: fn(edit Speck)) {
  claim @entered == old @entered and @left == old @left

  for edit speck in @all { move(edit speck) }
}
