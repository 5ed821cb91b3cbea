import test_tabs { BrowserTab, TestColor, open_tab, wait }
import ./playing { click_with, dig, figures_in, open_bare_street, open_street }
import ./scenes { Scene }
import ./snapshot { Snapshot }
import ./viewing {
  brightness, color, colors, figure, glow_in_shaft, greenness, is_amber, is_dark, is_soil, is_water,
  look_after, open_page,
}
import ./world { World }

with test_tabs

test "the first screen has the cloud, its rain, the covers and dry drains full of pale air" {
  set_time_limit(12m)
  tab = open_page()
  look_after(tab, 50ms)
  expect is_soil(color(tab, 58.0, 10.0))
  canal = color(tab, -4.0, 39.0)
  expect Int(canal.g) > Int(canal.r) + 30 and canal.b > canal.g

  shaft = colors(tab, (69.0, 3.0), (71.0, 22.0), count: 30)
  expect shaft.count(is_dark) > 10 and shaft.any(seen => brightness(seen) > 250)
  expect not shaft.any(is_amber) and not shaft.any(is_water)

  expect brightness(color(tab, 20.0, -43.0)) > brightness(color(tab, 70.0, -43.0)) + 80
  expect colors(tab, (15.0, -28.0), (25.0, -28.0), count: 50).any(seen => seen.b > 170)

  // These are a grate, the three weights of lid, and the outfall's plate.
  expect brightness(color(tab, 11.8, 0.0)) > 400
  expect is_amber(color(tab, 67.8, -0.2)) and is_rust(color(tab, 127.8, -0.7))
  expect brightness(color(tab, 47.8, -0.4)) > 400 and not is_amber(color(tab, 47.8, -0.4))
  expect brightness(color(tab, 143.7, 33.0)) > 300
}

fn is_rust(seen: TestColor) -> Bool { seen.r > 140 and Int(seen.r) > Int(seen.g) + 60 }

// The world always does the same, so a second one can be run to the step that the page has reached.
fn twin_of(tab: BrowserTab, scene: Scene = :cloudburst) -> Snapshot {
  var twin = World(scene, :bursts)
  rain = figure(tab, "water")[0]
  while twin.tally().water.entered < rain { twin.step(:bursts, none) }
  expect figure(tab, "water")[2] == twin.tally().water.here
  expect figure(tab, "air")[2] == twin.tally().air.here
  expect figure(tab, "trapped") == [twin.tally().trapped]
  twin.snapshot()
}

test "in a storm, the water, the pockets, mist, ducks and a flying lid are drawn where they are" {
  set_time_limit(12m)
  tab = open_page()
  look_after(tab, 5s)
  seen = twin_of(tab)
  expect colors(tab, (35.0, 27.5), (110.0, 27.5)).count(is_water) >= 10

  // Near the top of each shaft, the air is amber if it's trapped and not otherwise.
  var kinds = Set<Bool>()
  for x in [50.5, 70.5, 90.5, 110.5] {
    haze = seen.glows.first_where(glow => glow.at.x == F32(x) and glow.at.y == 4.5)?.haze else 0.0
    if 0.0 < haze < 1.0 { continue }
    expect is_amber(color(tab, x, 4.5)) == (haze == 1.0)
    kinds.add(haze == 1.0)
  }

  expect kinds.size == 2

  expect seen.ducks.any(duck => {
    body = color(tab, F64(duck.at.x), F64(duck.at.y) - 0.4)
    body.r > 200 and body.g > 180 and body.b < 90
  })

  heavy = seen.fittings.first_where(fitting => fitting.kind == :heavy_lid) else panic("it has one")
  (x, y) = (F64(heavy.x), F64(-heavy.lift))
  expect y < -4.0 and not is_rust(color(tab, 127.8, -0.7))
  expect colors(tab, (x - 1.0, y - 1.5), (x + 1.0, y + 0.5)).any(is_rust)

  over_houses = seen.mist.filter(wisp => wisp.at.y < -5.0 and wisp.at.x < 115.0 and wisp.age < 0.4)
  thickest = over_houses.max_by(
    wisp => over_houses.count(other => (other.at - wisp.at).length() < 1.0)
  ) else panic("a lid has just popped")
  expect color(tab, F64(thickest.at.x), F64(thickest.at.y)).b > 130
}

test "each lid's strip shows its push, and the air beneath goes from amber to red with it" {
  set_time_limit(12m)
  tab = open_street("Chorus Line")
  look_after(tab, 1950ms)
  lids = twin_of(tab, :chorus).fittings.filter(fitting => fitting.kind == :heavy_lid)

  // The push has reached the first lids, and not yet the last.
  expect lids.all(lid => lid.lift == 0.0)
  expect lids[0].load > 0.8 and 0.3 < lids[1].load < 0.7 and lids[3].load < 0.03
  for lid in lids {
    // These are the strip's 19 pixels.
    strip = colors(tab, (F64(lid.x) - 1.8, -0.48), (F64(lid.x) + 1.8, -0.48), count: 19)
    expect (F32(strip.count(seen => seen.g > 150)) - lid.load * 19.0).abs() <= 2.0
  }

  // The fifth lid's air can reach the vent.
  glows = lids.map(lid => glow_in_shaft(tab, F64(lid.x)))
  expect glows[..4].all(is_amber) and is_dark(glows[4])
  expect greenness(glows[0]) < 0.47 < greenness(glows[1]) < 0.62 < greenness(glows[3]) < 0.8
}

// How many of the first-floor windows are lit, in the houses from `first` to `last`.
fn lit_windows(tab: BrowserTab, first: Int, last: Int) -> Int {
  var count = 0
  for house in first..=last {
    left = F64(house) * 12.0
    count += colors(tab, (left + 2.9, -8.8), (left + 9.9, -8.8), count: 3).count(is_amber)
  }

  count
}

test "the lamps are lit, and the lids wake the neighbors" {
  set_time_limit(12m)
  tab = open_page()
  look_after(tab, 100ms)
  expect brightness(color(tab, 84.0, -7.4)) > 600 and lit_windows(tab, 6, 8) <= 2
  look_after(tab, 10s)
  expect lit_windows(tab, 6, 8) >= 5
}

test "the figures start from the air in the drains, and add up as the storm goes on" {
  set_time_limit(12m)
  tab = open_page()
  tab.type("Weather", "Dry")
  tab.click("Start over")
  wait(1s)

  // There are 80 tiles, each with 16 cells of 2 specks. The grates let a few more in and out.
  expect figure(tab, "water") == [0, 0, 0] and (figure(tab, "air")[2] - 2560).abs() < 30
  expect figure(tab, "trapped") == [0]
    and figure(tab, "hops") == [0]
    and figure(tab, "turns") == [0, 0]

  tab.type("Weather", "Deluge")
  wait(8s)
  for fluid in ["water", "air"] {
    [entered, left, here] = figure(tab, fluid) else panic("a sum has three numbers")
    expect entered - left == here and left > 100 and here > 500
  }

  expect 5000 < figure(tab, "water")[0] < 5280
  expect 0 < figure(tab, "trapped")[0] <= figure(tab, "air")[2]
  expect figure(tab, "hops")[0] > figure(tab, "turns")[1] > 1
}

test "the storm carries on when a lost GPU comes back" {
  set_time_limit(12m)
  tab = open_page()
  wait(2s)
  before = figure(tab, "water")[0]
  tab.lose_gpu(missing_for: 1s)
  look_after(tab, 3s)
  expect figure(tab, "water")[0] > before and is_soil(color(tab, 58.0, 10.0))
}

test "a browser with no GPU is told so" {
  tab = open_tab("/")
  wait(1s)
  expect tab.is_visible("This page needs WebGPU.")
}

test "README.md's example goes from a bare street to a hopping lid" {
  set_time_limit(12m)
  tab = open_bare_street()
  dig(tab, 5, 19, 24)
  click_with(tab, "Grate", 19)
  click_with(tab, "Lid", 24)
  expect figures_in(tab).air_sum == "448 in − 0 out = 448" and figure(tab, "hops") == [0]
  tab.type("Weather", "Deluge")
  wait(3s)
  expect figure(tab, "hops")[0] > 0
}
