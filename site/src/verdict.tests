import ./lid { Height }

fn judged(goal: Goal, hops: Int, longest_run: Int, heavy_peak: Height) -> (Bool, Int) {
  reached = Verdict.of(goal, Score { hops, hops_by_column: [hops], longest_run, heavy_peak }, 0)
  (reached.is_won, reached.figure)
}

// A tile is 4,000 of a lid's units high.
test judged {
  :no_hops, 0, 0, 499                 => (true, 0)
  :no_hops, 1, 1, 0                   => (false, 1)
  :heavy_lid_reaches(6), 9, 5, 0      => (false, 0)
  :heavy_lid_reaches(6), 1, 1, 23_999 => (false, 59)
  :heavy_lid_reaches(6), 1, 1, 24_000 => (true, 60)
  :heavy_lid_reaches(6), 1, 1, 27_599 => (true, 68)
  :in_turn(4), 9, 3, 0                => (false, 3)
  :in_turn(4), 9, 4, 0                => (true, 4)
  :in_turn(4), 9, 5, 0                => (true, 5)
}
