import test_tabs { css, wait }
import ./playing { open_bare_street }
import ./tools { Tool }
import ./viewing {
  brightness, color, colors, drag, figure, is_amber, is_dark, is_soil, is_water, look_after,
  open_page, point_to, tap,
}

with test_tabs

test "a tunnel is dug, shown as trapped, vented, filled in and brought back" {
  set_time_limit(12m)
  tab = open_bare_street()
  expect tab.is_disabled("Undo")
  drag(tab, (42.0, 14.0), (62.0, 14.0))
  look_after(tab, 400ms)
  expect colors(tab, (42.0, 14.0), (58.0, 14.0)).all(is_amber) and is_soil(color(tab, 70.0, 14.0))

  tab.click("Vent")
  tap(tab, 50.0, -1.0)
  look_after(tab, 100ms)
  expect not colors(tab, (42.0, 14.0), (58.0, 14.0)).any(is_amber)
  expect colors(tab, (49.0, 2.0), (51.0, 11.0)).any(is_dark)
  stack = color(tab, 50.0, -2.2)
  expect Int(stack.g) > Int(stack.r) + 50

  tab.press("f")
  drag(tab, (58.0, 14.0), (62.0, 14.0))
  look_after(tab, 100ms)
  expect is_soil(color(tab, 59.0, 14.0))

  tab.click("Undo")
  look_after(tab, 100ms)
  expect colors(tab, (57.0, 14.0), (60.0, 14.0)).any(is_dark)
}

test "the cloud follows a drag and pours, and a new grate takes the rain" {
  set_time_limit(12m)
  tab = open_bare_street()
  tab.click("Grate")
  expect tab.has_text(css(".hint"), "set a grate")
  tap(tab, 122.0, 0.0)
  point_to(tab, 72.0, -38.0)
  tab.pointer_down()
  point_to(tab, 120.0, -38.0)
  look_after(tab, 3s)
  expect brightness(color(tab, 120.0, -43.0)) > brightness(color(tab, 72.0, -43.0)) + 80
  expect colors(tab, (121.0, 2.0), (123.0, 3.5)).count(is_water) >= 8
}

test "the tile under the pointer is outlined" {
  set_time_limit(12m)
  tab = open_bare_street()
  point_to(tab, 41.0, 13.0)
  look_after(tab, 100ms)
  expect brightness(color(tab, 42.0, 12.0)) > 500 and is_soil(color(tab, 46.0, 12.0))
}

test "the sound starts off, and the lids go on landing once it's on" {
  set_time_limit(12m)
  tab = open_page()
  expect tab.attribute("Sound", "aria-pressed") == "false"
  tab.click("Sound")
  wait(4s)
  expect tab.attribute("Sound", "aria-pressed") == "true"
  expect (tab.texts(css(".hops dd"))[0].to_int() else 0) > 3
}

test "nothing flows while the world is paused" {
  set_time_limit(12m)
  tab = open_page()
  wait(300ms)
  tab.click("Pause")
  paused = tab.texts(css(".figures dd"))
  wait(500ms)
  expect tab.texts(css(".figures dd")) == paused

  tab.press("p")
  wait(500ms)
  expect tab.texts(css(".figures dd")) != paused
}

test "the page fits a phone" {
  tab = open_page()
  tab.resize(390, 800)
  expect not tab.overflows_horizontally(css("main"))
  expect tab.bounding_box(css("canvas")).height > 400.0
}

test "in any window, the picture has half the height, and every control and figure is in sight" {
  set_time_limit(12m)
  tab = open_page()
  tab.click("Pause")
  parts = [
    "Street", "Start over", "Pump out", "Pause", "Dig", "Vent", "Undo", "Redo", "Weather", "Sound",
  ].map(label => Text(label)) + [css(".water"), css(".turns")]
  for (width, height) in [
    (360, 740), (568, 300), (660, 300), (740, 330), (844, 390), (932, 430), (800, 600), (1280, 720),
  ] {
    tab.resize(width, height)
    expect tab.bounding_box(css("canvas")).height >= F64(height) / 2.0
    for box in parts.map(part => tab.bounding_box(part)) {
      expect 0.0 <= box.x < box.x + box.width <= F64(width)
      expect 0.0 <= box.y < box.y + box.height <= F64(height)
    }
  }
}

test "G, just after a street is picked, chooses the grate and not Geyser Square" {
  set_time_limit(12m)
  tab = open_bare_street()
  tab.press_in("Street", "g")
  expect tab.value("Street") == "bare" and tab.attribute("Grate", "aria-pressed") == "true"
}

test "each tool's key, and the key to pause, does just its own job wherever the focus is" {
  set_time_limit(12m)
  tab = open_bare_street()
  for control in ["Street", "Start over", "Pump out", "Pause", "Fill", "Weather", "Sound"] {
    for tool in Tool.all {
      tab.press_in(control, tool.key)
      expect tab.attribute(tool.label, "aria-pressed") == "true"
    }

    for is_paused in ["true", "false"] {
      tab.press_in(control, "p")
      expect tab.attribute("Pause", "aria-pressed") == is_paused
    }

    expect tab.value("Street") == "bare" and tab.value("Weather") == "dry"
  }
}

test "ten seconds of Drizzle bring about 1,080 specks of water, and of Deluge about 7,130" {
  set_time_limit(12m)
  (weather, least, most) = each(("Drizzle", 1050, 1110), ("Deluge", 7080, 7190))
  tab = open_page()
  tab.type("Weather", weather)
  tab.type("Street", "Bare Street")
  wait(10s)
  expect least <= figure(tab, "water")[0] <= most
}
