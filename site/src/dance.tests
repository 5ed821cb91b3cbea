import ./mouth { Draft }

// Pops these lids one after another. There are five, on every third column.
fn perform(places: [Int]) -> (Dance, List<Clang>) {
  var mouths =
    List.filled_by(15, column => Mouth(if column % 3 == 0 { :lid(:light) } else { :grate }))
  var dance = Dance(), clangs = List<Clang>()
  for place in places {
    for step in 0..90 {
      mouths[place * 3].step(Draft { pressure: if step < 3 { 5.0 } else { 0.0 } })
      clangs.append(dance.watch(mouths))
    }
  }

  (dance, clangs)
}

fn score(places: List<Int>) -> (Int, Int, Int) {
  (dance, _) = perform(places)
  (dance.hops, dance.in_turn(), dance.longest_run)
}

// The answers are the hops, the run that's under way, and the longest run.
test score {
  []              => (0, 0, 0)
  [1]             => (1, 1, 1)
  [0, 1, 1, 2, 3] => (5, 4, 4)
  [4, 3, 2, 0]    => (4, 1, 3)
  [0, 1, 2, 1]    => (4, 2, 3)
  [0, 2, 4]       => (3, 1, 1)
}

test "each landing is heard once, from the lid that landed" {
  (_, clangs) = perform([3, 1])
  expect clangs.map(clang => (Int(clang.column), clang.place)) == [(9, 3), (3, 1)]
  expect clangs.all(clang => clang.fall > 1.0)
}

// Pops the lids of these columns in the same step, and lets them land.
fn pop_together(edit dance: Dance, edit mouths: List<Mouth>, columns: [Int]) {
  for step in 0..90 {
    for column in columns {
      mouths[column].step(Draft { pressure: if step < 3 { 5.0 } else { 0.0 } })
    }

    _ = dance.watch(mouths)
  }
}

test "setting a lid further up the street doesn't make one lid's two hops a run" {
  var mouths = [Mouth(:paving)] + List.filled(2, Mouth(:lid(:light))), dance = Dance()
  pop_together(edit dance, edit mouths, [2])
  mouths[0] = Mouth(:lid(:light))
  pop_together(edit dance, edit mouths, [2])
  expect dance.hops == 2 and dance.longest_run == 1
}

// A lid may be set or taken away, and then some of the lids hop.
type Spot = Int where 0 <= it <= 4
data Beat { relaid: Spot?, popped: List<Spot> }

fn play_beat(edit dance: Dance, edit mouths: List<Mouth>, relaid: Int?, popped: [Int]) {
  if relaid is some(column) {
    mouths[column] = Mouth(if mouths[column].lid is none { :lid(:light) } else { :paving })
  }

  pop_together(edit dance, edit mouths, Set.of(popped).keys())
}

test "a run gains one new lid at a time, and is the same from either end of the street" (
  beats: List<Beat>,
) {
  var mouths = List.filled(5, Mouth(:lid(:light))), dance = Dance(), dancers = Set<Int>()
  var mirrored = copy mouths, reflection = Dance()
  for Beat { relaid, popped } in beats {
    before = dance.in_turn()
    play_beat(edit dance, edit mouths, relaid.map(spot => Int(spot)), popped.map(spot => Int(spot)))
    play_beat(
      edit reflection,
      edit mirrored,
      relaid.map(spot => 4 - spot),
      popped.map(spot => 4 - spot),
    )
    for spot in popped { dancers.add(spot) }
    expect dance.in_turn() <= min(before + 1, dancers.size)
    expect dance.in_turn() == reflection.in_turn()
  }
}

// The run at the end of these moments, each of which has the lids that hopped in it, read backward.
fn run_at_end(moments: [List<Int>]) -> Int {
  var run = List<Int>()
  for _, hopped in reverse moments {
    if hopped.size > 1 { break }
    place = hopped.first() else continue
    if run.last() == place { continue }
    if run.last() is some(later) and (later - place).abs() != 1 or run.has(place) { break }
    run.push(place)
  }

  run.size
}

test "in any four moments, the run is that of the lids that have hopped alone, each after the next" {
  // Each has a lid, two of them, or none.
  choices: List<List<Int>> = [[], [0], [1], [2], [3], [0, 1], [1, 2], [0, 3]]
  for code in 0..choices.size.pow(4) {
    var mouths = List.filled(4, Mouth(:lid(:light))), dance = Dance()
    var moments = List<List<Int>>(), best = 0
    for digit in 0..4 {
      hopped = choices[code / choices.size.pow(digit) % choices.size]
      pop_together(edit dance, edit mouths, hopped)
      moments.push(hopped)
      best = max(best, run_at_end(moments))
      expect (dance.in_turn(), dance.longest_run) == (run_at_end(moments), best)
      expect dance.hops == moments.sum(lids => lids.size)
    }
  }
}

test "the score has each lid's own hops, and the peak of the heavy lids alone" {
  var mouths: List<Mouth> = [Mouth(:lid(:light)), Mouth(:vent), Mouth(:lid(:heavy))]
  var dance = Dance()
  for _ in 0..2 { pop_together(edit dance, edit mouths, [0]) }
  expect dance.score().hops_by_column[..3] == [2, 0, 0] and dance.score().heavy_peak == 0

  var highest = 0
  for step in 0..90 {
    mouths[2].step(Draft { pressure: if step < 3 { 20.0 } else { 0.0 } })
    highest = max(highest, mouths[2].lid?.height else 0)
    _ = dance.watch(mouths)
  }

  expect dance.score().hops_by_column[..3] == [2, 0, 1] and dance.score().hops == 3
  expect dance.score().heavy_peak == highest and mouths[2].lift() == 0.0
}
