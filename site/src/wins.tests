import test_tabs { BrowserTab, css, wait }
import ./playing { click_with, dig, kit_left, open_street, run_trial, saved_sketch, verdict_in }

with test_tabs

fn offered(tab: BrowserTab) -> List<Text> {
  wait(200ms)
  tab.texts(css("optgroup[label=Challenges] option"))
}

fn calm_the_street(tab: BrowserTab) {
  for tile in [12, 25] { click_with(tab, "Vent", tile) }
}

test "a record is the fewest tiles that have won, and outlasts a reload and Start over" {
  set_time_limit(48m)
  tab = open_street("Quiet Night")
  expect run_trial(tab).starts_with("Not yet") and offered(tab)[0] == "Quiet Night"
  calm_the_street(tab)
  expect kit_left(tab) == "2 tiles, 0 vents"
  expect run_trial(tab) == "Won with 4 tiles. No hops"
  click_with(tab, "Dig", 22, row: 2)
  expect run_trial(tab) == "Won with 5 tiles. No hops"
  records = offered(tab)
  expect records
    == ["Quiet Night ★ 4 tiles", "Old Faithful", "Hush the Square", "Hush the Row", "Conga Line"]

  drawn = saved_sketch(tab)
  tab.reload()
  expect saved_sketch(tab) == drawn and kit_left(tab) == "1 tile, 0 vents"
  expect offered(tab) == records
  tab.click("Start over")
  expect kit_left(tab) == "6 tiles, 2 vents" and offered(tab) == records
}

test "two tabs that win in the same frame both show the better record" {
  set_time_limit(48m)
  (first, second) = (open_street("Quiet Night"), open_street("Quiet Night"))
  for tab in [first, second] { calm_the_street(tab) }
  click_with(each(first, second), "Dig", 22, row: 2)
  for tab in [first, second] { tab.click("Trial") }
  wait(25200ms)
  expect [verdict_in(first), verdict_in(second)].sorted()
    == ["Won with 4 tiles. No hops", "Won with 5 tiles. No hops"]
  second.reload()
  expect [first, second].all(tab => offered(tab)[0] == "Quiet Night ★ 4 tiles")
}

test "lids that hop together set no record in Conga Line" {
  set_time_limit(12m)
  tab = open_street("Conga Line")
  dig(tab, 5, 19, 24)
  click_with(tab, "Grate", 19)
  for tile in 21..=24 {
    for _ in 0..2 { click_with(tab, "Lid", tile) }
  }

  expect run_trial(tab) == "Not yet. Best run: 3 in turn" and offered(tab)[4] == "Conga Line"
}
