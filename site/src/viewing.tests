// Helpers for tests that look at the page. They take places in the world's own cells.
import test_tabs { BrowserTab, TestColor, css, open_blank_tab, wait }

// Nothing is drawn until a test asks to look, since the tests' GPU is slow.
pub fn open_page() -> BrowserTab {
  tab = open_blank_tab()
  tab.add_gpu()
  tab.resize(790, 700)
  tab.set_frame_rate(20)
  tab.set_gpu_drawing(false)
  tab.visit("/")
  tab
}

// Lets time pass, and then draws a frame.
pub fn look_after(tab: BrowserTab, time: Duration) {
  tab.set_gpu_drawing(false)
  wait(time)
  tab.set_gpu_drawing(true)
  wait(60ms)
}

// In this window, a cell is five pixels wide.
pub fn pixel_of(tab: BrowserTab, x: F64, y: F64) -> (F64, F64) {
  spare_height = tab.bounding_box(css("canvas")).height - 450.0
  ((x + 7.0) * 5.0, (y + 49.0) * 5.0 + spare_height * 0.75)
}

pub fn color(tab: BrowserTab, x: F64, y: F64) -> TestColor {
  (left, top) = pixel_of(tab, x, y)
  tab.color_at(css("canvas"), left, top)
}

// The colors at evenly spaced points, from one place to another.
pub fn colors(
  tab: BrowserTab,
  from: (F64, F64),
  to: (F64, F64),
  count: Int = 12,
) -> List<TestColor> {
  List.filled_by(count, k => {
    along = F64(k) / F64(count - 1)
    color(tab, from.0 + (to.0 - from.0) * along, from.1 + (to.1 - from.1) * along)
  })
}

pub fn is_water(seen: TestColor) -> Bool { seen.b > 140 and Int(seen.b) > Int(seen.r) + 50 }
pub fn is_amber(seen: TestColor) -> Bool { seen.r > 100 and Int(seen.r) > Int(seen.b) + 45 }
pub fn is_dark(seen: TestColor) -> Bool { max(seen.r, seen.g) < 40 and seen.b < 60 }
pub fn is_soil(seen: TestColor) -> Bool { 50 < seen.r < 125 and seen.r > seen.g and seen.b < 95 }
pub fn is_canal(seen: TestColor) -> Bool { Int(seen.g) > Int(seen.r) + 30 }
pub fn brightness(seen: TestColor) -> Int { Int(seen.r) + seen.g + seen.b }

pub fn point_to(tab: BrowserTab, x: F64, y: F64) {
  (left, top) = pixel_of(tab, x, y)
  tab.point_at(css("canvas"), left, top)
}

pub fn drag(tab: BrowserTab, from: (F64, F64), to: (F64, F64)) {
  point_to(tab, from.0, from.1)
  tab.pointer_down()
  point_to(tab, to.0, to.1)
  tab.pointer_up()
}

pub fn tap(tab: BrowserTab, x: F64, y: F64) { drag(tab, (x, y), (x, y)) }

// It's about 0.7 for amber, and 0.4 for red.
pub fn greenness(seen: TestColor) -> F64 { F64(seen.g) / F64(seen.r) }

// One of the darker colors in a shaft, since the brighter ones are the specks' rings.
pub fn glow_in_shaft(tab: BrowserTab, x: F64) -> TestColor {
  colors(tab, (x - 1.0, 3.0), (x + 1.0, 9.0), count: 9).sorted_by(brightness)[2]
}

pub fn numbers_in(text: Str) -> List<Int> {
  text.replace(",", "").words().list().filter_map(word => word.to_int())
}

// The numbers in one of the page's figures, as of the last frame.
pub fn figure(tab: BrowserTab, name: Str) -> List<Int> {
  numbers_in(tab.texts(css(".{name} dd"))[0])
}
