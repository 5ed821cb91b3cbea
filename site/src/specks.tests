test "specks are counted as they enter and leave, and not as they move" {
  var specks = Specks()
  for x in 0..5 { specks.add(Speck { at: point(F64(x), 0.0) }) }
  specks.move_each((edit speck) => { speck.at.x += 1.0 })
  gone = specks.remove_where(speck => speck.at.x > 3.5)

  expect gone.map(speck => speck.at.x) == [4.0, 5.0]
  expect specks.all.map(speck => speck.at.x) == [1.0, 2.0, 3.0]
  expect (specks.entered, specks.left) == (5, 2)
}
