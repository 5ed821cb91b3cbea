import test_tabs { BrowserTab, css, wait }
import ./playing { click_with, open_street, run_trial, verdict_in }
import ./viewing { pixel_of, point_to }

type Hops = Int where 0 <= it <= 2
type HopsByColumn = List<Hops> where it.size <= 36

test "just the lids that hopped are labeled, and close ones never share a tier" (
  by_column: HopsByColumn,
) {
  labels = labels_for(by_column.map(hops => Int(hops)))
  expect labels.size == by_column.count(hops => hops > 0)
  for label in labels {
    expect label.hops == by_column[label.column] and label.hops > 0
    expect labels.count(
      other => other.tier == label.tier and (Int(other.column) - label.column).abs() < 3
    ) == 1
  }
}

// Each label's middle, and how far its foot is above the street, in pixels of the picture.
fn places_of_labels(tab: BrowserTab) -> List<(Int, Int)> {
  picture = tab.bounding_box(css("canvas"))
  (_, street_y) = pixel_of(tab, 0.0, 0.0)
  tab.bounding_boxes(css(".labels li")).map(
    box => (
      (box.x + box.width / 2.0 - picture.x).round().to_int_clamped(),
      (picture.y + street_y - box.y - box.height).floor().to_int_clamped(),
    )
  )
}

test "the labels stand over their lids, add up to the hops, and go when the drawing changes"
    with test_tabs {
  set_time_limit(12m)
  tab = open_street("Quiet Night")
  expect run_trial(tab) == "Not yet. 53 hops"
  wait(5s)
  expect tab.texts(css(".labels li")) == ["12", "8", "6", "4", "6", "17"]

  // A tile is 20 pixels wide, and the first one's middle is at 45.
  expect places_of_labels(tab) == [3, 6, 9, 28, 31, 34].map(tile => (25 + 20 * tile, 7))

  // A click goes through a label.
  tab.click("Vent")
  point_to(tab, 10.0, -4.0)
  tab.pointer_down()
  tab.pointer_up()
  expect tab.is_visible("The street's own tiles and covers can't be changed.")

  click_with(tab, "Vent", 12)
  expect verdict_in(tab) == "" and tab.count(css(".labels li")) == 0
  expect run_trial(tab) == "Not yet. 18 hops"
  expect places_of_labels(tab) == [28, 31, 34].map(tile => (25 + 20 * tile, 7))

  // They spread out as the view closes in.
  tab.press_in(css("canvas"), "down")
  tab.press("+")
  wait(100ms)
  places = places_of_labels(tab)
  expect places[1].0 - places[0].0 == 90
}
