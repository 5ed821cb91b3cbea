// A player wanders from street to street in two tabs, and a plain model says what each should show.
import random
import test_tabs { BrowserTab }
import ./playing { dig, open_bare_street, tiles_dug }
import ./saving

with test_tabs

// They all start blank, and a drawing is a sealed tunnel, which is known by its length.
const titles: List<Text> = ["Bare Street", "Old Faithful", "Conga Line"]
const names: List<Text> = ["bare", "old_faithful", "conga_line"]

fn street_in(tab: BrowserTab) -> Int {
  names.find(tab.value("Street")) else panic("the player keeps to these")
}

fn saved_tunnels(tab: BrowserTab) -> List<Int> {
  plans = saving.shelved_plans(tab)
  names.map(name => plans.get(name)?.dug.count(is_dug => is_dug) else 0)
}

test "a street shows its latest drawing on arrival, and only a change on that street replaces it" {
  set_time_limit(20m)
  var rng = random.new(each(0..2)), latest = List.filled(titles.size, 0)
  tabs = [open_bare_street(), open_bare_street()]

  // What each tab has shown on each street, which is all that its Undo and Redo may put there.
  var seen = Set<(Int, Int, Int)>()
  for _ in 0..120 {
    which = rng.below(2)
    tab = tabs[which]
    (street, shown) = (street_in(tab), tiles_dug(tab))
    seen.add((which, street, shown))
    var expected = shown
    match rng.below(10) {
      0 | 1 => {
        length = 1 + rng.below(12)
        dig(tab, 4, 2, 1 + length)
        expected = max(shown, length)
      }
      2 => {
        tab.click("Start over")
        expected = 0
      }
      3..=5 => tab.type("Street", titles[(street + 1 + rng.below(2)) % titles.size])
      else => {
        tab.press(if rng.below(3) == 0 { "ctrl+shift+z" } else { "ctrl+z" })
        expected = tiles_dug(tab)
        expect street_in(tab) != street or seen.has((which, street, expected))
      }
    }

    if street_in(tab) != street {
      expected = latest[street_in(tab)]
    } else if expected != shown {
      latest[street] = expected
    }

    expect tiles_dug(tab) == expected and saved_tunnels(tab) == latest
  }

  tabs[0].reload()
  expect tiles_dug(tabs[0]) == latest[street_in(tabs[0])]
  for street, title in titles {
    tabs[0].type("Street", title)
    expect tiles_dug(tabs[0]) == latest[street]
  }
}
