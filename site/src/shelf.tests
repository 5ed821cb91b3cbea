import test_tabs
import ./drawing { Easel }
import ./playing { click_with, draw_the_row, kit_left, open_challenge, saved_sketch }

test "a kept plan that its challenge doesn't allow gives way to the street, and spoils no other" {
  var shelf = Shelf {}
  faithful = Easel.solved(:old_faithful).plan
  shelf.keep(:old_faithful, faithful)

  var uncovered = Ground()
  uncovered.dug[0] = true
  (challenge, plan) = each(
    (Challenge.quiet_night, faithful),
    (Challenge.conga_line, Easel.solved(:quiet_night).plan),
    (Challenge.conga_line, uncovered),
  )
  shelf.keep(challenge, plan)
  expect shelf.sketch_for(challenge) == Sketch.for_challenge(challenge)
  expect shelf.sketch_for(:old_faithful).plan == faithful
}

test "each challenge has its own drawing, through picks, a reload and Start over" with test_tabs {
  set_time_limit(12m)
  tab = open_challenge("Hush the Row")
  draw_the_row(tab)
  drawn = saved_sketch(tab)
  tab.type("Street", "Quiet Night")
  click_with(tab, "Vent", 13)
  tab.type("Street", "Cloudburst Row")
  tab.reload()
  tab.type("Street", "Hush the Row")
  expect saved_sketch(tab) == drawn and kit_left(tab) == "4 tiles, 0 vents"
  tab.reload()
  expect tab.value("Street") == "hush_the_row" and saved_sketch(tab) == drawn

  tab.click("Start over")
  for title in ["Quiet Night", "Hush the Row"] { tab.type("Street", title) }
  expect kit_left(tab) == "24 tiles, 1 vent"

  // Undo goes back through the picks, and what it brings back is kept.
  tab.click("Undo")
  expect kit_left(tab) == "2 tiles, 1 vent"
  for _ in 0..2 { tab.click("Undo") }
  for title in ["Bare Street", "Hush the Row"] { tab.type("Street", title) }
  expect saved_sketch(tab) == drawn
}

test "two tabs that play different challenges keep both drawings" with test_tabs {
  set_time_limit(12m)
  (first, second) = (open_challenge("Old Faithful"), open_challenge("Conga Line"))
  click_with(first, "Grate", 5)
  click_with(second, "Vent", 5)
  click_with(first, "Lid", 9)
  second.type("Street", "Old Faithful")
  first.type("Street", "Conga Line")
  expect kit_left(second) == "13 tiles, 0 grates, 0 lids"
  expect kit_left(first) == "49 tiles, 2 grates, 5 lids, 0 vents"
}
