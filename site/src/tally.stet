// The figures that the page shows.
import ./specks { Specks }

pub data Count { entered: Int = 0, left: Int = 0, here: Int = 0 }

pub fn Count.of(fluid: Specks) -> Count {
  // `here` is the number of specks that there really are, and it isn't worked out from the others.
  claim result.here == fluid.all.size and result.entered == fluid.entered
  claim result.entered - result.left == result.here

  Count { entered: fluid.entered, left: fluid.left, here: fluid.all.size }
}

pub data Tally {
  water: Count = Count {},
  air: Count = Count {},
  trapped: Int = 0,
  hops: Int = 0,
  in_turn: Int = 0,
  longest_run: Int = 0,
}
