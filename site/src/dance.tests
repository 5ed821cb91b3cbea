import ./mouth { Draft }

// Pops these lids one after another. There are five, on every third column.
fn perform(places: [Int]) -> (Dance, List<Clang>) {
  var mouths =
    List.filled_by(15, column => Mouth(if column % 3 == 0 { :lid(:light) } else { :grate }))
  var dance = Dance(), clangs = List<Clang>()
  for place in places {
    for step in 0..90 {
      mouths[place * 3].step(Draft { pressure: if step < 3 { 5.0 } else { 0.0 } })
      clangs.append(dance.watch(mouths))
    }
  }

  (dance, clangs)
}

fn score(places: List<Int>) -> (Int, Int, Int) {
  (dance, _) = perform(places)
  (dance.hops, dance.in_turn(), dance.longest_run)
}

// The answers are the hops, the run that's under way, and the longest run.
test score {
  []              => (0, 0, 0)
  [1]             => (1, 1, 1)
  [0, 1, 1, 2, 3] => (5, 4, 4)
  [4, 3, 2, 0]    => (4, 1, 3)
  [0, 1, 2, 1]    => (4, 2, 3)
  [0, 2, 4]       => (3, 1, 1)
}

test "each landing is heard once, from the lid that landed" {
  (_, clangs) = perform([3, 1])
  expect clangs.map(clang => (Int(clang.column), clang.place)) == [(9, 3), (3, 1)]
  expect clangs.all(clang => clang.fall > 1.0)
}
