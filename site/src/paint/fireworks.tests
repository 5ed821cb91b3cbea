import test_tabs { BrowserTab, wait }
import ../playing { click_with, open_street, verdict_in }
import ../viewing { color, look_after }

test "there are always sparks, and none comes near the street" (tenths: u16) {
  sparks = sparks_at(F32(tenths) / 10.0)
  expect sparks.count(spark => spark.color.a > 0.9) > 50 and sparks.all(spark => spark.at.y < -10.0)
}

// How many of the sparks that the world's time calls for are to be seen.
fn sparks_seen(tab: BrowserTab, time: F32) -> Int {
  sparks_at(time)
    .filter(spark => spark.color.a == 1.0 and spark.at.x < 45.0 and spark.at.y < -28.0)
    .count(spark => {
      seen = color(tab, F64(spark.at.x), F64(spark.at.y))
      max(seen.r, seen.g) > 190
    })
}

test "a win brings fireworks and a fanfare, and the sky clears when the drawing changes"
    with test_tabs {
  set_time_limit(12m)
  tab = open_street("Quiet Night")
  tab.click("Sound")
  for tile in [12, 25] { click_with(tab, "Vent", tile) }
  tab.click("Trial")
  wait(24s)
  while verdict_in(tab) == "" { wait(10ms) }
  tab.click("Pause")
  look_after(tab, 100ms)
  expect sparks_seen(tab, 25.0) > 10

  click_with(tab, "Dig", 22, row: 2)
  look_after(tab, 100ms)
  expect sparks_seen(tab, 25.0) == 0
}
