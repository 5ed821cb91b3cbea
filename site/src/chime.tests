fn chime(place: Int, fall: F64) -> Chime {
  Chime.of(Clang { column: place * 3, place, weight: :light, fall })
}

test "the lids climb the scale from left to right" {
  notes = List.filled_by(6, place => chime(place, 1.0).hertz.round())
  expect notes == [262.0, 294.0, 330.0, 393.0, 441.0, 524.0]
  expect chime(0, 1.0).pan < -0.9 and chime(11, 1.0).pan > 0.8
}

test "a longer fall is louder, up to a limit" {
  expect chime(0, 0.1).loudness < chime(0, 2.0).loudness < chime(0, 30.0).loudness == 1.0
}
