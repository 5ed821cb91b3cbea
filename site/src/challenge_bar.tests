// The challenges, as they're played on the page. Tiles and rows are counted from 1.
import test_tabs { BoundingBox, BrowserTab, css, open_tab, wait }
import ./easel { middle_of }
import ./playing {
  click_with, dig, draw_the_row, is_paused, kit_left, open_street, pinch, run_trial, saved_sketch,
  verdict_in,
}
import ./viewing { point_to }

with test_tabs

const windows = [
  (360, 740), (568, 300), (740, 330), (720, 900), (844, 390), (800, 600), (1280, 720),
]

test "the picker has the challenges in a group, and each shows its goal and its kit" {
  tab = open_tab("/")
  titles: List<Text> = [
    "Quiet Night", "Old Faithful", "Hush the Square", "Hush the Row", "Conga Line",
  ]
  expect tab.texts(css("optgroup[label=Challenges] option")) == titles
  shown = titles.map(title => {
    tab.type("Street", title)
    tab.texts(css(".terms dd")).join(": ")
  })

  expect shown == [
    "No hops: 6 tiles, 2 vents",
    "Throw a 130 kg lid 6 tiles high: 15 tiles, 1 grate, 1 lid",
    "No hops: 24 tiles, 2 vents",
    "No hops: 24 tiles, 1 vent",
    "Four in turn: 50 tiles, 2 grates, 5 lids, 1 vent",
  ]

  expect tab.is_visible("A trial lasts 25 seconds and has one cloudburst.")
  tab.type("Street", "Bare Street")
  expect tab.count(css(".challenge")) == 0
}

// It's empty if there's none.
fn refusal_in(tab: BrowserTab) -> Text { tab.texts(css(".refusal"))[0] }

test "what's refused changes nothing, adds no step to Undo, and says why" {
  set_time_limit(12m)
  tab = open_street("Quiet Night")
  click_with(tab, "Vent", 13)
  expect kit_left(tab) == "2 tiles, 1 vent" and refusal_in(tab) == ""

  before = saved_sketch(tab)
  own = "The street's own tiles and covers can't be changed."
  for (tool, tile, row, why) in [
    ("Vent", 3, 1, own),
    ("Vent", 24, 1, "That needs 4 tiles, and the kit has 2."),
    ("Lid", 3, 1, own),
    ("Dig", 15, 1, "That opening needs a lid, and there's none in the kit."),
    ("Fill", 6, 3, own),
  ] {
    click_with(tab, tool, tile, row: row)
    expect tab.is_visible(why) and saved_sketch(tab) == before
  }

  dig(tab, 5, 2, 7)
  expect kit_left(tab) == "0 tiles, 1 vent" and tab.is_visible("There are no tiles in the kit.")
  skipping = saved_sketch(tab)
  tab.click("Undo")
  expect kit_left(tab) == "2 tiles, 1 vent"
  dig(tab, 5, 2, 3)
  expect saved_sketch(tab) == skipping

  for _ in 0..2 { tab.click("Undo") }
  expect kit_left(tab) == "6 tiles, 2 vents" and tab.is_disabled("Undo")
}

test "the first finger of a pinch isn't told that it was refused" {
  set_time_limit(12m)
  tab = open_street("Quiet Night")
  pinch(tab, middle_of(15, 1))
  expect refusal_in(tab) == ""
}

test "Undo and Redo bring each drawing back under its own rules" {
  set_time_limit(12m)
  tab = open_street("Sleepless Street")
  dig(tab, 2, 5, 30)
  tab.type("Street", "Quiet Night")
  expect kit_left(tab) == "6 tiles, 2 vents"
  tab.click("Undo")
  expect tab.value("Street") == "sleepless" and tab.count(css(".challenge")) == 0
  tab.click("Redo")
  expect tab.value("Street") == "quiet_night" and kit_left(tab) == "6 tiles, 2 vents"
}

test "Old Faithful is won only by a 130 kg lid, and a verdict stays until the drawing changes" {
  set_time_limit(12m)
  tab = open_street("Old Faithful")
  dig(tab, 5, 19, 23)
  click_with(tab, "Grate", 19)
  for _ in 0..2 { click_with(tab, "Lid", 23) }
  not_yet = "Not yet. Highest 130 kg lid: 0.0 tiles"
  expect run_trial(tab) == not_yet

  // Neither a refusal nor a pinch changes the drawing.
  click_with(tab, "Vent", 5)
  tab.click("Dig")
  pinch(tab, middle_of(6, 6), spread: 0.0)
  tab.type("Weather", "Dry")
  wait(1s)
  expect verdict_in(tab) == not_yet

  click_with(tab, "Lid", 23)
  expect verdict_in(tab) == ""
  tab.click("Undo")
  expect verdict_in(tab) == ""
  tab.click("Redo")
  expect run_trial(tab) == "Won with 13 tiles. Highest 130 kg lid: 6.8 tiles"
  tab.press("t")
  expect verdict_in(tab) == "" and tab.is_visible("25 s left")
}

// All that's shown in the frame that brings the verdict.
fn last_frame_of_trial(tab: BrowserTab) -> List<Text> {
  while not tab.is_visible("1 s left") { wait(500ms) }
  while verdict_in(tab) == "" { wait(10ms) }
  tab.texts(css(".verdict, .labels li, .figures dd"))
}

test "a trial goes the same way whatever came before, and whatever is tried while it's on" {
  set_time_limit(20m)
  tab = open_street("Hush the Row")
  tab.click("Trial")
  first = last_frame_of_trial(tab)
  expect verdict_in(tab) == "Not yet. 49 hops"

  // This leaves a step for Undo and one for Redo.
  for tool in ["Dig", "Fill", "Dig"] { click_with(tab, tool, 1, row: 4) }
  tab.click("Undo")
  untouched = saved_sketch(tab)
  tab.type("Weather", "Deluge")
  wait(40s)
  point_to(tab, 20.0, -40.0)
  tab.pointer_down()
  point_to(tab, 143.0, -40.0)
  wait(1s)

  // It begins in a pause, with the cloud still held.
  tab.set_frame_rate(23)
  tab.press("p")
  tab.press("t")
  wait(3500ms)
  tab.pointer_up()
  tab.press("p")
  wait(10s)
  expect tab.is_visible("22 s left")
  tab.press("p")

  dig(tab, 4, 8, 12)
  point_to(tab, 20.0, -40.0)
  tab.pointer_down()
  point_to(tab, 100.0, -40.0)
  for key in ["ctrl+z", "ctrl+shift+z", "t"] {
    tab.press(key)
    expect saved_sketch(tab) == untouched and tab.is_visible("22 s left")
  }

  expect ["Undo", "Redo", "Weather"].all(control => tab.is_disabled(control))
  expect last_frame_of_trial(tab) == first
  expect ["Undo", "Redo", "Weather"].all(control => tab.is_enabled(control))
  expect tab.value("Weather") == "deluge"
}

test "Stop calls a trial off, and nothing wins afterward" {
  set_time_limit(20m)
  tab = open_street("Hush the Row")
  draw_the_row(tab)
  tab.click("Trial")
  wait(20s)
  tab.click("Stop")
  click_with(tab, "Dig", 1, row: 4)
  expect kit_left(tab) == "3 tiles, 0 vents"
  tab.click("Undo")

  tab.type("Weather", "Dry")
  wait(60s)
  expect verdict_in(tab) == "" and not tab.has_text(css("header"), "★")

  // It would have won.
  expect run_trial(tab) == "Won with 20 tiles. No hops"
    and tab.has_text(css("header"), "★ 20 tiles")
}

test "Start over and the picker call a trial off, and T does nothing on a free street" {
  set_time_limit(12m)
  tab = open_street("Old Faithful")
  for title in ["", "Conga Line", "Bare Street"] {
    // The picker that has the focus is disabled, and the keys still work.
    tab.press_in("Weather", "t")
    tab.press("p")
    expect tab.is_visible("25 s left") and is_paused(tab)
    if title == "" { tab.click("Start over") } else { tab.type("Street", title) }
    wait(26s)
    expect verdict_in(tab) == "" and tab.is_enabled("Weather")
  }

  tab.press("t")
  expect tab.is_enabled("Weather")
}

test "in any window, a challenge's bar is in sight and clear of the picture, which keeps its size" {
  set_time_limit(12m)
  tab = open_street(each("Old Faithful", "Conga Line"))
  _ = run_trial(tab)
  tab.click("Pause")
  parts = [".goal dd", ".kit dd", ".challenge button", ".verdict strong", ".verdict span", "footer"]
  var pictures = List<BoundingBox>()
  for (width, height) in windows {
    tab.resize(width, height)
    picture = tab.bounding_box(css("canvas"))
    expect picture.height >= F64(height) / 2.0 and not tab.overflows_horizontally(css(".challenge"))
    for box in parts.map(part => tab.bounding_box(css(part))) {
      expect 0.0 <= box.x < box.x + box.width <= F64(width) and not box.overlaps(picture)
      expect 0.0 <= box.y < box.y + box.height <= F64(height)
    }

    pictures.push(picture)
  }

  tab.click("Trial")
  for _ in 0..2 {
    for k, (width, height) in windows {
      tab.resize(width, height)
      expect tab.bounding_box(css("canvas")) == pictures[k]
    }

    tab.click(css(".challenge button"))
  }
}

// The window's size decides where the refusal goes, so this tries each side of each change.
const refusal_windows =
  windows[..] + [(375, 740), (781, 501), (1149, 700), (1150, 501), (1280, 800)]

fn pictures_in(tab: BrowserTab) -> List<BoundingBox> {
  pictures = refusal_windows.map(((width, height)) => {
    tab.resize(width, height)
    tab.bounding_box(css("canvas"))
  })

  tab.resize(790, 700)
  pictures
}

test "in any window, a refusal is in sight, covers nothing and doesn't move the picture" {
  set_time_limit(12m)
  tab = open_street(each("Quiet Night", "Old Faithful"))
  tab.click("Pause")
  pictures = pictures_in(tab)

  // This is the longest refusal.
  for tile in [1, 2] { click_with(tab, "Dig", tile) }
  expect refusal_in(tab) == "That opening needs a lid, and there's none in the kit."
  expect pictures_in(tab) == pictures
  for (width, height) in refusal_windows {
    tab.resize(width, height)
    box = tab.bounding_box(css(".refusal span"))
    expect 0.0 <= box.x < box.x + box.width <= F64(width)
    expect 0.0 <= box.y < box.y + box.height <= F64(height)
    others = "header, footer, canvas, .terms, .terms dd, .challenge button, .report, .report p"
    expect not tab.bounding_boxes(css(others)).any(other => box.overlaps(other))
  }
}

type Change = redo | stroke | start_over | pick

test "a refusal goes as soon as the drawing changes, and doesn't come back with it" {
  set_time_limit(12m)
  tab = open_street("Quiet Night")
  tab.click("Pause")
  click_with(tab, "Vent", 13)
  dig(tab, 5, 2, 7)
  expect refusal_in(tab) == "There are no tiles in the kit."
  tab.click("Undo")
  expect refusal_in(tab) == "" and kit_left(tab) == "2 tiles, 1 vent"
  tab.click("Redo")
  expect refusal_in(tab) == ""
  tab.click("Undo")

  for change in Change.all {
    click_with(tab, "Fill", 6, row: 3)
    drawn = saved_sketch(tab)
    expect refusal_in(tab) == "The street's own tiles and covers can't be changed."
    match change {
      :redo => tab.click("Redo")
      :stroke => {
        point_to(tab, 50.0, 2.0)
        tab.pointer_down()
      }
      :start_over => tab.click("Start over")
      :pick => tab.type("Street", "Hush the Row")
    }

    expect refusal_in(tab) == ""
    if change == :stroke { tab.pointer_up() }
    tab.click("Undo")
    expect saved_sketch(tab) == drawn and refusal_in(tab) == ""
  }
}

test "a refusal that's left alone stays for five seconds from the last time it was given" {
  set_time_limit(12m)
  tab = open_street("Quiet Night")
  tab.click("Pause")
  for _ in 0..2 {
    click_with(tab, "Fill", 6, row: 3)
    tab.click("Pump out")
    wait(4900ms)
    expect refusal_in(tab) != ""
  }

  wait(200ms)
  expect refusal_in(tab) == ""
}

test "in Conga Line, a scribble over all the ground stops at the kit, and a run of four wins" {
  set_time_limit(12m)
  tab = open_street("Conga Line")
  point_to(tab, 2.0, 2.0)
  tab.pointer_down()
  for row in 0..9 {
    for x in [142.0, 2.0] { point_to(tab, x, 2.0 + 4.0 * F64(row)) }
  }

  tab.pointer_up()
  expect kit_left(tab) == "0 tiles, 2 grates, 0 lids, 1 vent"
  tab.click("Undo")

  dig(tab, 3, 14, 29)
  click_with(tab, "Grate", 14)
  for tile in 17..=29 by 3 {
    for _ in 0..2 { click_with(tab, "Lid", tile) }
  }

  expect run_trial(tab) == "Won with 28 tiles. Best run: 4 in turn"
}

test "a verdict outlasts a Start over that changes nothing, but not a visit to another street" {
  set_time_limit(12m)
  tab = open_street("Quiet Night")
  expect run_trial(tab) == "Not yet. 53 hops"
  tab.click("Start over")
  wait(100ms)
  expect verdict_in(tab) == "Not yet. 53 hops" and tab.count(css(".labels li")) == 6
  expect tab.is_disabled("Undo")
  for title in ["Old Faithful", "Quiet Night"] { tab.type("Street", title) }
  expect verdict_in(tab) == "" and tab.count(css(".labels li")) == 0
}
