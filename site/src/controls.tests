// These open the page, and work the Watermark list.
import test_tabs { BrowserTab, TestColor, wait }
import ./helpers {
  brightness, choices, color, draw, is_copper, offers_own, open_bare, pick, press, press_at, stroke,
  tab_to, wired,
}

// The screen has no fiber to hide its one wire, which runs from (400, 400) to (560, 400).
fn open_with_line() -> BrowserTab {
  tab = open_bare("Wire", width: 960, height: 680)
  tab.type("Pulp", "Plain cotton")
  expect not offers_own(tab)
  stroke(tab, (400, 400), (560, 400))
  wait(100ms)
  expect choices(tab)[1] == "Your own"
  tab
}

// Two columns of pixels, which cross that wire and every figure.
fn columns(tab: BrowserTab) -> List<TestColor> {
  draw(tab)
  List.filled_by(300, k => color(tab, 420 + F64(k % 2) * 120, 190 + F64(k / 2) * 2))
}

fn copper_in(pixels: [TestColor]) -> List<Bool> { pixels.map(is_copper) }

test "a drawing comes back after other watermarks, and marks the next sheet" with test_tabs {
  set_time_limit(20m)
  tab = open_with_line()
  drawn = copper_in(columns(tab))
  pick(tab, "Fern")
  expect offers_own(tab) and copper_in(columns(tab)) != drawn
  pick(tab, "No wires")
  pick(tab, "Your own")
  expect drawn.has(true) and copper_in(columns(tab)) == drawn

  press(tab, "d")
  wait(14s)
  press(tab, "l")
  wait(2s)
  draw(tab)

  // The sheet is held 31 pixels lower than it lay.
  expect light_along(tab, 431) > max(light_along(tab, 411), light_along(tab, 451)) + 15
}

fn light_along(tab: BrowserTab, y: F64) -> Int {
  List.filled_by(14, k => brightness(color(tab, 415 + F64(k) * 10, y))).sum() / 14
}

test "a drawing outlasts the arrows, and only a stroke that lays wire replaces it" with test_tabs {
  set_time_limit(20m)
  tab = open_with_line()
  drawn = copper_in(columns(tab))
  tab_to(tab, "Watermark")
  titles = ["Your own", "Fish", "Fern", "Sun", "Boat", "Moon", "Moth", "No wires"]
  for title in titles[1..] {
    press(tab, "down")
    expect choices(tab)[1] == title
  }

  for title in reverse titles[..7] {
    press(tab, "up")
    expect choices(tab)[1] == title
  }

  expect copper_in(columns(tab)) == drawn

  pick(tab, "Sun")
  sun = copper_in(columns(tab))
  stroke(tab, (60, 200), (60, 450))
  wait(100ms)
  expect choices(tab)[1] == "Sun"
  pick(tab, "Your own")
  expect sun != drawn and copper_in(columns(tab)) == drawn

  pick(tab, "Sun")
  press_at(tab, 250, 200, 100ms)
  pick(tab, "No wires")
  pick(tab, "Your own")
  expect copper_in(columns(tab)) == sun and wired(tab, [(250, 200)]) == [true]
}
