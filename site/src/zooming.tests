import test_tabs { BrowserTab, css }
import ./playing { Figures, figures_in, open_bare_street }
import ./viewing { color, is_canal, is_soil, look_after }

with test_tabs

// Whether the canal shows in the bottom left and right corners of the picture.
fn canal_in_corners(tab: BrowserTab) -> List<Bool> {
  look_after(tab, 100ms)
  tab.set_gpu_drawing(false)
  [is_canal(color(tab, -4.0, 39.0)), is_canal(color(tab, 148.0, 39.0))]
}

test "the wheel zooms in, changes nothing else, and zooms out no further than the whole street" {
  set_time_limit(12m)
  tab = open_bare_street()
  tab.scroll_by(css("canvas"), 0.0, -300.0)
  expect canal_in_corners(tab) == [false, false]
  expect figures_in(tab)
    is Figures { air_sum: "0 in − 0 out = 0", water_sum: "0 in − 0 out = 0", .. }
  expect tab.is_disabled("Undo")

  for _ in 0..5 { tab.scroll_by(css("canvas"), 0.0, 600.0) }
  expect canal_in_corners(tab) == [true, true]

  // These are just inside the quays.
  expect is_soil(color(tab, 4.0, 20.0)) and is_soil(color(tab, 140.0, 20.0))
}
