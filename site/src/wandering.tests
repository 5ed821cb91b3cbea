// A player wanders from street to street at random, and a plain model says what each should show.
import random
import test_tabs { BrowserTab, wait }
import ./playing { dig }
import ./viewing { figure, open_bare_street }

with test_tabs

// They all start blank, and a drawing is a sealed tunnel, which is known by its length.
const titles: List<Text> = ["Bare Street", "Old Faithful", "Conga Line"]

fn tunnel_in(tab: BrowserTab) -> Int {
  wait(60ms)
  figure(tab, "air")[2] / 32
}

fn street_in(tab: BrowserTab) -> Int {
  names: List<Text> = ["bare", "old_faithful", "conga_line"]
  names.find(tab.value("Street")) else panic("the player keeps to these")
}

test "each street shows its latest drawing, which only drawing on that street changes" {
  set_time_limit(20m)
  var rng = random.new(each(0..2)), latest = List.filled(titles.size, 0)
  tab = open_bare_street()
  for _ in 0..80 {
    (street, shown) = (street_in(tab), tunnel_in(tab))
    var expected = shown
    match rng.below(4) {
      0 => {
        length = 1 + rng.below(12)
        dig(tab, 4, 2, 1 + length)
        expected = max(shown, length)
      }
      1 => {
        tab.click("Start over")
        expected = 0
      }
      else => tab.type("Street", titles[(street + 1 + rng.below(2)) % titles.size])
    }

    if street_in(tab) != street {
      expected = latest[street_in(tab)]
    } else if expected != shown {
      latest[street] = expected
    }

    expect tunnel_in(tab) == expected
  }

  tab.reload()
  for street, title in titles {
    tab.type("Street", title)
    expect tunnel_in(tab) == latest[street]
  }
}
