import test_tabs { BrowserTab, open_blank_tab, open_tab }
import ./easel { Easel }
import ./ground { Tile }
import ./playing {
  click_with, dig, draw_the_row, figures_in, kit_left, open_bare_street, open_street, saved_sketch,
}

// The text that the page saved before it had challenges.
fn as_saved_before(scene: Scene, plan: Ground) -> Text {
  "\{\"scene\":\"{scene.name}\",\"plan\":{json.encode(plan)}}"
}

fn read_as(challenge: Challenge, scene: Scene, plan: Ground) -> Sketch? {
  json.try_decode<Sketch>(
    "\{\"challenge\":\"{challenge.name}\"," + as_saved_before(scene, plan)[1..]
  )
}

test "a drawing from before the challenges opens as a free street" {
  plan = Scene.geysers.plan()
  expect json.try_decode<Sketch>(as_saved_before(:sleepless, plan))
    == Sketch { scene: :sleepless, plan, challenge: none }
}

test "a drawing is still saved as earlier versions saved it, and is read back the same" {
  plan = Easel.solved(:quiet_night).plan
  free_text = as_saved_before(:sleepless, plan)
  (street, text) = each(
    (Street.free(:sleepless), free_text),
    (Street.challenge(:quiet_night), free_text.replace("]}}", `]},"challenge":"quiet_night"}`)),
  )
  expect json.encode(Sketch.of(Drawing { street, plan })) == text
  expect json.decode<Sketch>(text).drawing() == Drawing { street, plan }
}

test "a saved drawing opens only on its challenge's street, within its kit, with the works intact" {
  plan = Easel.solved(:quiet_night).plan
  expect read_as(:quiet_night, :sleepless, plan)?.plan == plan
  expect read_as(:quiet_night, :geysers, plan) is none

  var cheat = copy plan
  match each(0..4) {
    0 => for column in 0..3 { cheat.dig(Tile { column, row: 4 }) }
    1 => cheat.set_cover(3, :vent)
    2 => cheat.set_cover(2, :lid(:heavy))
    else => cheat.fill(Tile { column: 5, row: 2 })
  }

  expect read_as(:quiet_night, :sleepless, cheat) is none
}

test "a kept plan that the tools couldn't have made gives way to the street, and spoils no other" {
  var shelf = Shelf {}
  faithful = Easel.solved(:old_faithful).plan
  shelf.plans["old_faithful"] = faithful

  var uncovered = Ground()
  uncovered.dug[0] = true
  (street, plan) = each(
    (Street.challenge(:quiet_night), faithful),
    (Street.challenge(:conga_line), Easel.solved(:quiet_night).plan),
    (Street.challenge(:conga_line), uncovered),
    (Street.free(:bare), uncovered),
  )
  shelf.plans[street.name()] = plan
  expect shelf.drawing_on(street) == Drawing.untouched(street)
  expect shelf.drawing_on(:challenge(:old_faithful)).plan == faithful
}

test "each challenge has its own drawing, through picks, a reload and Start over" with test_tabs {
  set_time_limit(12m)
  tab = open_street("Hush the Row")
  draw_the_row(tab)
  drawn = saved_sketch(tab)
  tab.type("Street", "Quiet Night")
  click_with(tab, "Vent", 13)
  tab.type("Street", "Cloudburst Row")
  tab.reload()
  tab.type("Street", "Hush the Row")
  expect saved_sketch(tab) == drawn and kit_left(tab) == "4 tiles, 0 vents"
  tab.reload()
  expect tab.value("Street") == "hush_the_row" and saved_sketch(tab) == drawn

  tab.click("Start over")
  for title in ["Quiet Night", "Hush the Row"] { tab.type("Street", title) }
  expect kit_left(tab) == "24 tiles, 1 vent"

  // Undo goes back through the picks, and what it brings back is kept.
  tab.click("Undo")
  expect kit_left(tab) == "2 tiles, 1 vent"
  for _ in 0..2 { tab.click("Undo") }
  for title in ["Bare Street", "Hush the Row"] { tab.type("Street", title) }
  expect saved_sketch(tab) == drawn
}

test "two tabs that play different challenges keep both drawings" with test_tabs {
  set_time_limit(12m)
  (first, second) = (open_street("Old Faithful"), open_street("Conga Line"))
  click_with(first, "Grate", 5)
  click_with(second, "Vent", 5)
  click_with(first, "Lid", 9)
  second.type("Street", "Old Faithful")
  first.type("Street", "Conga Line")
  expect kit_left(second) == "13 tiles, 0 grates, 0 lids"
  expect kit_left(first) == "49 tiles, 2 grates, 5 lids, 0 vents"
}

pub fn shelved_plans(tab: BrowserTab) -> Map<Text, Ground> {
  json.decode<Shelf>(tab.stored(:local, "challenges") else "\{}").plans
}

fn air_after_picking(tab: BrowserTab, title: Str) -> Text {
  tab.type("Street", title)
  figures_in(tab).air_sum
}

fn kit_after_picking(tab: BrowserTab, title: Str) -> Text {
  tab.type("Street", title)
  kit_left(tab)
}

test "a free street has its own drawing, through picks, a reload and Start over" with test_tabs {
  set_time_limit(12m)
  tab = open_bare_street()
  (tunnel, two_vents) = ("192 in − 0 out = 192", "2 tiles, 0 vents")
  dig(tab, 4, 11, 16)
  expect figures_in(tab).air_sum == tunnel
  tab.type("Street", "Quiet Night")
  for tile in [12, 25] { click_with(tab, "Vent", tile) }
  expect air_after_picking(tab, "Bare Street") == tunnel
  expect air_after_picking(tab, "Old Faithful") == "0 in − 0 out = 0"
  tab.type("Street", "Sleepless Street")
  expect json.decode<Sketch>(saved_sketch(tab)).drawing() == Drawing.untouched(:free(:sleepless))

  tab.reload()
  expect air_after_picking(tab, "Bare Street") == tunnel
  expect kit_after_picking(tab, "Quiet Night") == two_vents
  tab.type("Street", "Bare Street")
  tab.click("Start over")
  expect figures_in(tab).air_sum == "0 in − 0 out = 0"
  tab.click("Undo")
  expect figures_in(tab).air_sum == tunnel and kit_after_picking(tab, "Quiet Night") == two_vents
}

test "what was saved when only challenges had their own drawings is all kept" with test_tabs {
  tab = open_blank_tab()
  (tunnel, vents) = (Easel.solved(:conga_line).plan, Easel.solved(:quiet_night).plan)
  tab.store(:local, "sketch", "\{\"scene\":\"bare\",\"plan\":{json.encode(tunnel)}}")
  tab.store(:local, "challenges", "\{\"plans\":\{\"quiet_night\":{json.encode(vents)}}}")
  tab.visit("/")
  expect tab.value("Street") == "bare"
  expect kit_after_picking(tab, "Quiet Night") == "2 tiles, 0 vents"
  tab.reload()
  tab.type("Street", "Bare Street")
  expect json.decode<Sketch>(saved_sketch(tab)).plan == tunnel

  // In a tab that still has that version, picking the street saves a blank one.
  tab.store(:local, "sketch", json.encode(Sketch.of(Drawing.untouched(:free(:bare)))))
  tab.reload()
  expect json.decode<Sketch>(saved_sketch(tab)).plan == tunnel
}

test "a tab that was frozen finds the drawing that another has saved meanwhile" with test_tabs {
  tab = open_tab("/")
  var shelf = Shelf {}
  shelf.plans["quiet_night"] = Easel.solved(:quiet_night).plan
  tab.store(:local, "challenges", json.encode(shelf), is_heard: false)
  expect kit_after_picking(tab, "Quiet Night") == "2 tiles, 0 vents"
}

test "when nothing can be saved, the drawings still last as long as the tab" with test_tabs {
  set_time_limit(12m)
  tab = open_bare_street()
  tab.set_storage_full(true)
  dig(tab, 4, 11, 16)
  tab.type("Street", "Geyser Square")
  tab.press("ctrl+z")
  expect figures_in(tab).air_sum == "192 in − 0 out = 192"
}

test "going back to a street by Undo shows another tab's newer drawing, and Redo leaves it saved"
    with test_tabs {
  set_time_limit(12m)
  older = open_street("Quiet Night")
  click_with(older, "Vent", 12)
  older.type("Street", "Bare Street")
  newer = open_street("Quiet Night")
  click_with(newer, "Vent", 25)
  newer.close()

  older.click("Undo")
  expect older.value("Street") == "quiet_night" and kit_left(older) == "2 tiles, 0 vents"
  older.click("Redo")
  expect older.value("Street") == "bare"
  expect kit_after_picking(older, "Quiet Night") == "2 tiles, 0 vents"
}

test "a saved drawing that the tools couldn't have made gives way to Cloudburst Row"
    with test_tabs {
  tab = open_tab("/")
  tab.type("Street", "Chorus Line")
  text = tab.stored(:local, "sketch") else panic("picking a street saves it")
  tab.reload()
  expect tab.value("Street") == "chorus"

  // These are a grate with no shaft, a shaft with no cover, a missing tile and half a drawing.
  tab.store(
    :local,
    "sketch",
    each(
      text.replace("paving", "grate"),
      text.replace("grate", "paving"),
      text.replace("[false,", "["),
      text.first_bytes(text.size / 2),
    ),
  )
  tab.reload()
  expect tab.value("Street") == "cloudburst"
}
