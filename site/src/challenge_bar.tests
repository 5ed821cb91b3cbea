// What a challenge's bar shows, and where. Tiles and rows are counted from 1.
import test_tabs { BoundingBox, BrowserTab, css, open_tab }
import ./playing { click_with, open_street, refusal_in, run_trial }

with test_tabs

const windows = [
  (360, 740), (568, 300), (740, 330), (720, 900), (844, 390), (800, 600), (1280, 720),
]

test "the picker has the challenges in a group, and each shows its goal and its kit" {
  tab = open_tab("/")
  titles: List<Text> = [
    "Quiet Night", "Old Faithful", "Hush the Square", "Hush the Row", "Conga Line",
  ]
  expect tab.texts(css("optgroup[label=Challenges] option")) == titles
  shown = titles.map(title => {
    tab.type("Street", title)
    tab.texts(css(".terms dd")).join(": ")
  })

  expect shown == [
    "No hops: 6 tiles, 2 vents",
    "Throw a 130 kg lid 6 tiles high: 15 tiles, 1 grate, 1 lid",
    "No hops: 24 tiles, 2 vents",
    "No hops: 24 tiles, 1 vent",
    "Four in turn: 50 tiles, 2 grates, 5 lids, 1 vent",
  ]

  expect tab.is_visible("A trial lasts 25 seconds and has one cloudburst.")
  tab.type("Street", "Bare Street")
  expect tab.count(css(".challenge")) == 0
}

test "in any window, a challenge's bar is in sight and clear of the picture, which keeps its size" {
  set_time_limit(12m)
  tab = open_street(each("Old Faithful", "Conga Line"))
  _ = run_trial(tab)
  tab.click("Pause")
  parts = [".goal dd", ".kit dd", ".challenge button", ".verdict strong", ".verdict span", "footer"]
  var pictures = List<BoundingBox>()
  for (width, height) in windows {
    tab.resize(width, height)
    picture = tab.bounding_box(css("canvas"))
    expect picture.height >= F64(height) / 2.0 and not tab.overflows_horizontally(css(".challenge"))
    for box in parts.map(part => tab.bounding_box(css(part))) {
      expect 0.0 <= box.x < box.x + box.width <= F64(width) and not box.overlaps(picture)
      expect 0.0 <= box.y < box.y + box.height <= F64(height)
    }

    pictures.push(picture)
  }

  tab.click("Trial")
  for _ in 0..2 {
    for k, (width, height) in windows {
      tab.resize(width, height)
      expect tab.bounding_box(css("canvas")) == pictures[k]
    }

    tab.click(css(".challenge button"))
  }
}

// The window's size decides where the refusal goes, so this tries each side of each change.
const refusal_windows =
  windows[..] + [(375, 740), (781, 501), (1149, 700), (1150, 501), (1280, 800)]

fn pictures_in(tab: BrowserTab) -> List<BoundingBox> {
  pictures = refusal_windows.map(((width, height)) => {
    tab.resize(width, height)
    tab.bounding_box(css("canvas"))
  })

  tab.resize(790, 700)
  pictures
}

test "in any window, a refusal is in sight, covers nothing and doesn't move the picture" {
  set_time_limit(12m)
  tab = open_street(each("Quiet Night", "Old Faithful"))
  tab.click("Pause")
  pictures = pictures_in(tab)

  // This is the longest refusal.
  for tile in [1, 2] { click_with(tab, "Dig", tile) }
  expect refusal_in(tab) == "That opening needs a lid, and there's none in the kit."
  expect pictures_in(tab) == pictures
  for (width, height) in refusal_windows {
    tab.resize(width, height)
    box = tab.bounding_box(css(".refusal span"))
    expect 0.0 <= box.x < box.x + box.width <= F64(width)
    expect 0.0 <= box.y < box.y + box.height <= F64(height)
    others = "header, footer, canvas, .terms, .terms dd, .challenge button, .report, .report p"
    expect not tab.bounding_boxes(css(others)).any(other => box.overlaps(other))
  }
}
