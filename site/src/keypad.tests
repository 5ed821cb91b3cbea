// The answer is where the cursor goes from a place, for a step across and down.
fn stepped(x: Int, y: Int, across: Int, down: Int) -> (Int, Int) {
  to = step(point(F64(x), F64(y)), across, down)
  (to.x.to_int_clamped(), to.y.to_int_clamped())
}

test stepped {
  73, 15, 1, 0   => (78, 14)
  2, 2, -1, 0    => (2, 2)
  142, 34, 0, 1  => (142, 34)
  2, 2, 0, -1    => (2, -41)
  2, -41, 0, -1  => (2, -41)
  2, -41, 0, 1   => (2, 2)
  900, 90, -1, 0 => (142, 34)
}
