import test_tabs { BrowserTab, css, open_tab, wait }
import ./viewing {
  brightness, color, colors, is_amber, is_dark, is_soil, is_water, look_after, open_street,
}

with test_tabs

test "a dry drain is dark and full of pale air, and then water comes and traps the air" {
  set_time_limit(12m)
  tab = open_street()
  look_after(tab, 200ms)
  expect is_soil(color(tab, 58.0, 10.0))
  canal = color(tab, -4.0, 39.0)
  expect Int(canal.g) > Int(canal.r) + 30 and canal.b > canal.g

  shaft = colors(tab, (69.0, 3.0), (71.0, 22.0), count: 30)
  expect shaft.count(is_dark) > 10 and shaft.any(seen => brightness(seen) > 250)
  expect not shaft.any(is_amber) and not shaft.any(is_water)

  look_after(tab, 5s)
  expect colors(tab, (30.0, 27.5), (100.0, 27.5)).count(is_water) >= 10
  expect colors(tab, (69.0, 2.0), (71.0, 12.0)).count(is_amber) >= 10
  expect colors(tab, (15.0, -20.0), (25.0, -20.0), count: 50).any(seen => seen.b > 170)
}

test "the cloud and the covers are drawn, and a lid leaves its seat" {
  set_time_limit(12m)
  tab = open_street()
  look_after(tab, 500ms)
  expect brightness(color(tab, 20.0, -43.0)) > brightness(color(tab, 70.0, -43.0)) + 80
  expect is_amber(color(tab, 43.8, -0.2)) and is_amber(color(tab, 115.8, -0.7))
  expect brightness(color(tab, 11.8, 0.0)) > 400

  // This is when a geyser comes up under the heavy lid.
  look_after(tab, 5s)
  expect not is_amber(color(tab, 115.8, -0.7))
  expect colors(tab, (118.0, -2.0), (118.0, -20.0), count: 37)
    .any(seen => Int(seen.r) > Int(seen.g) + 70)
}

// How many of the first-floor windows are lit, in the houses from `first` to `last`.
fn lit_windows(tab: BrowserTab, first: Int, last: Int) -> Int {
  var count = 0
  for house in first..=last {
    left = F64(house) * 12.0
    count += colors(tab, (left + 2.9, -8.8), (left + 9.9, -8.8), count: 3).count(is_amber)
  }

  count
}

test "the lamps are lit, and the lids wake the neighbors" {
  set_time_limit(12m)
  tab = open_street()
  look_after(tab, 100ms)
  expect brightness(color(tab, 84.0, -7.4)) > 600 and lit_windows(tab, 6, 8) <= 2
  look_after(tab, 10s)
  expect lit_windows(tab, 6, 8) >= 5
}

// The numbers in one of the page's figures.
fn figure(tab: BrowserTab, name: Str) -> List<Int> {
  tab.texts(css(".{name} dd"))[0].replace(",", "").words().list().filter_map(word => word.to_int())
}

test "the figures start from the air in the drains, and add up as the storm goes on" {
  set_time_limit(12m)
  tab = open_street()
  tab.type("Weather", "Dry")
  tab.click("Start over")
  wait(1s)

  // There are 71 tiles, each with 16 cells of 2 specks. The grates let a few more in and out.
  expect figure(tab, "water") == [0, 0, 0] and (figure(tab, "air")[2] - 2272).abs() < 30
  expect figure(tab, "trapped") == [0]
    and figure(tab, "hops") == [0]
    and figure(tab, "turns") == [0, 0]

  tab.type("Weather", "Deluge")
  wait(8s)
  for fluid in ["water", "air"] {
    [entered, left, here] = figure(tab, fluid) else panic("a sum has three numbers")
    expect entered - left == here and left > 100 and here > 500
  }

  expect 5000 < figure(tab, "water")[0] < 5280
  expect 0 < figure(tab, "trapped")[0] <= figure(tab, "air")[2]
  expect figure(tab, "hops")[0] > figure(tab, "turns")[1] > 1
}

test "a browser with no GPU is told so" {
  tab = open_tab("/")
  wait(1s)
  expect tab.is_visible("This page needs WebGPU.")
}
