import test_tabs { TestColor }
import ../playing { click_with, dig, open_street }
import ../viewing { brightness, color, colors, look_after }

with test_tabs

fn is_pale(seen: TestColor) -> Bool { min(seen.r, min(seen.g, seen.b)) > 160 }

test "the player's tiles and covers look different from the street's, but not on a free street" {
  set_time_limit(12m)
  title = each("Quiet Night", "Sleepless Street")
  tab = open_street(title)
  tab.click("Pause")
  dig(tab, 5, 2, 4)
  click_with(tab, "Vent", 12)
  look_after(tab, 100ms)
  is_challenge = title == "Quiet Night"

  // These are the roofs of a new tunnel and of an old one.
  expect is_pale(color(tab, 10.0, 15.6)) == is_challenge and not is_pale(color(tab, 18.0, 7.6))

  // These run past the side of the new vent's cowl, and the end of an old lid.
  expect colors(tab, (44.0, -3.8), (44.5, -3.8)).any(is_pale) == is_challenge
  expect not colors(tab, (6.8, -0.4), (7.3, -0.4)).any(is_pale)
}

test "Old Faithful alone has a line in the sky, six tiles up" {
  set_time_limit(12m)
  title = each("Old Faithful", "Conga Line")
  tab = open_street(title)
  look_after(tab, 100ms)
  for x in [2.0, 30.0, 142.0] {
    expect (brightness(color(tab, x, -24.0)) > 480) == (title == "Old Faithful")
    expect brightness(color(tab, x, -24.6)) < 480 and brightness(color(tab, x, -23.4)) < 480
  }
}
