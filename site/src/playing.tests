// Helpers for tests that play on the page. Tiles and rows are counted from 1.
import test_tabs { BrowserTab, css, wait }
import ./easel { middle_of }
import ./specks { Point }
import ./viewing { drag, numbers_in, open_page, pixel_of, tap }

// Takes the title of a free street or of a challenge.
pub fn open_street(title: Str) -> BrowserTab {
  tab = open_page()
  tab.type("Street", title)
  tab
}

// It's dry, so the only air is that of the tiles that are dug.
pub fn open_bare_street() -> BrowserTab {
  tab = open_page()
  tab.type("Weather", "Dry")
  tab.type("Street", "Bare Street")
  tab
}

pub fn click_with(tab: BrowserTab, tool: Str, tile: Int, row: Int = 1) {
  tab.click(tool)
  at = middle_of(tile, row)
  tap(tab, at.x, at.y)
}

pub fn dig(tab: BrowserTab, row: Int, from_tile: Int, to_tile: Int) {
  tab.click("Dig")
  (from, to) = (middle_of(from_tile, row), middle_of(to_tile, row))
  drag(tab, (from.x, from.y), (to.x, to.y))
}

pub fn put_finger(tab: BrowserTab, at: Point) {
  (left, top) = pixel_of(tab, at.x, at.y)
  tab.finger_down(css("canvas"), left, top)
}

pub fn slide_finger(tab: BrowserTab, to: Point) {
  (left, top) = pixel_of(tab, to.x, to.y)
  tab.finger_move(css("canvas"), left, top)
}

// Each finger moves outward by `spread` pixels. If that's 0.0, the view stays where the other
// helpers expect it.
pub fn pinch(tab: BrowserTab, at: Point, spread: F64 = 20.0) {
  (left, top) = pixel_of(tab, at.x, at.y)
  put_finger(tab, at)
  wait(50ms)
  tab.finger_down(css("canvas"), left + 20.0, top, finger: 2)
  tab.finger_move(css("canvas"), left - spread, top)
  tab.finger_move(css("canvas"), left + 20.0 + spread, top, finger: 2)
  tab.finger_up()
  tab.finger_up(finger: 2)
}

// The two sums as the page words them, and the specks that are here.
pub data Figures { water_sum: Text, air_sum: Text, water: Int, air: Int, trapped: Int }

// It first waits two frames, which is how long a new world takes to show.
pub fn figures_in(tab: BrowserTab) -> Figures {
  wait(100ms)
  [water_sum, air_sum, trapped] =
    tab.texts(css(".water dd, .air dd, .trapped dd")) else panic("the page has each of these once")
  Figures {
    water_sum,
    air_sum,
    water: numbers_in(water_sum)[2],
    air: numbers_in(air_sum)[2],
    trapped: numbers_in(trapped)[0],
  }
}

// Each tile of a sealed, dry drain holds 32 specks of air.
pub fn tiles_dug(tab: BrowserTab) -> Int {
  air = figures_in(tab).air
  expect air % 32 == 0
  air / 32
}

pub fn is_paused(tab: BrowserTab) -> Bool { tab.attribute("Pause", "aria-pressed") == "true" }

pub fn kit_left(tab: BrowserTab) -> Text { tab.texts(css(".kit dd"))[0] }

pub fn saved_sketch(tab: BrowserTab) -> Text {
  tab.stored(:local, "sketch") else panic("the page saves its drawing")
}

pub fn all_that_is_saved(tab: BrowserTab) -> List<Text?> {
  tab.stored_keys(:local).map(key => tab.stored(:local, key))
}

// It's empty if there's none.
pub fn verdict_in(tab: BrowserTab) -> Text { tab.texts(css(".verdict > *")).join(". ") }

// It's empty if there's none.
pub fn refusal_in(tab: BrowserTab) -> Text { tab.texts(css(".refusal"))[0] }

pub fn run_trial(tab: BrowserTab) -> Text {
  tab.click("Trial")
  wait(25200ms)
  verdict_in(tab)
}

pub fn draw_the_row(tab: BrowserTab) {
  dig(tab, 2, 13, 33)
  dig(tab, 7, 1, 3)
  click_with(tab, "Vent", 21)
}
