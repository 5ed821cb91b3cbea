// Helpers for tests that play a challenge on the page. Tiles and rows are counted from 1.
import test_tabs { BrowserTab, css, wait }
import ./drawing { middle_of }
import ./viewing { drag, open_street, tap }

pub fn open_challenge(title: Str) -> BrowserTab {
  tab = open_street()
  tab.type("Street", title)
  tab
}

pub fn click_with(tab: BrowserTab, tool: Str, tile: Int, row: Int = 1) {
  tab.click(tool)
  at = middle_of(tile, row)
  tap(tab, at.x, at.y)
}

pub fn dig(tab: BrowserTab, row: Int, from_tile: Int, to_tile: Int) {
  tab.click("Dig")
  (from, to) = (middle_of(from_tile, row), middle_of(to_tile, row))
  drag(tab, (from.x, from.y), (to.x, to.y))
}

pub fn kit_left(tab: BrowserTab) -> Text { tab.texts(css(".kit dd"))[0] }

pub fn saved_sketch(tab: BrowserTab) -> Text {
  tab.stored(:local, "sketch") else panic("the page saves its drawing")
}

pub fn all_that_is_saved(tab: BrowserTab) -> List<Text?> {
  tab.stored_keys(:local).map(key => tab.stored(:local, key))
}

// It's empty if there's none.
pub fn verdict_in(tab: BrowserTab) -> Text { tab.texts(css(".verdict > *")).join(". ") }

pub fn run_trial(tab: BrowserTab) -> Text {
  tab.click("Trial")
  wait(25200ms)
  verdict_in(tab)
}

pub fn draw_the_row(tab: BrowserTab) {
  dig(tab, 2, 13, 33)
  dig(tab, 7, 1, 3)
  click_with(tab, "Vent", 21)
}
