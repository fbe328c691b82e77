// These open the page, and press twice in one place.
import test_tabs { BrowserTab, becomes_true, css, wait }
import ./helpers { account, choose, keep_held, label, open, open_folio, press, status }

const bare = "The screen is bare. Dip it in the vat."

type Pointing = mouse | finger

// In the window's pixels.
type Place = (F64, F64)

fn middle_of(tab: BrowserTab, target: Str) -> Place {
  box = tab.bounding_box(target)
  (box.x + box.width / 2, box.y + box.height / 2)
}

// Presses whatever is there.
fn click_at(tab: BrowserTab, place: Place, pointing: Pointing = :mouse) {
  top = if tab.count(css("dialog")) == 0 { css("html") } else { css("dialog") }
  box = tab.bounding_box(top)
  (x, y) = (place.0 - box.x, place.1 - box.y)
  if pointing is :finger {
    tab.finger_down(top, x, y)
    tab.finger_up()
  } else {
    tab.point_at(top, x, y)
    tab.pointer_down()
    tab.pointer_up()
  }
}

fn double_click_at(tab: BrowserTab, place: Place) {
  click_at(tab, place)
  wait(120ms)
  click_at(tab, place)
  wait(100ms)
}

// The two tabs run side by side, and only one presses twice.
test "a double click or tap on Back to the vat leaves the wet sheet draining" with test_tabs {
  set_time_limit(20m)
  pointing = each(Pointing.all)
  tabs = [1, 2].map(_ => open(width: 960, height: 680, has_touch: pointing is :finger))
  (twice, once) = (tabs[0], tabs[1])
  wait(2s)
  for tab in tabs { tab.press("l") }
  wait(100ms)
  keep_held(twice)
  for tab in tabs { tab.press("d") }
  wait(4s)
  for tab in tabs { tab.press("f") }
  for tab in tabs {
    expect helpers.folio_labels(tab).size == 1
    choose(tab, 1)
  }

  wait(2s)
  place = middle_of(twice, "Back to the vat")
  for tab in tabs { click_at(tab, place, pointing: pointing) }
  wait(120ms)
  click_at(twice, place, pointing: pointing)
  wait(100ms)
  expect (status(twice), account(twice)[2]) == ("The water is draining.", 2)

  expect becomes_true(30s, () => tabs.all(tab => status(tab).starts_with("Drained.")))
  for tab in tabs { press(tab, "l") }
  expect status(twice).starts_with("Sheet 2: ")
  expect (status(twice), account(twice)) == (status(once), account(once))
}

test "a double click on Hold to the light or Watch is one press, and two Ls are two"
    with test_tabs {
  set_time_limit(20m)
  tab = open(width: 960, height: 680)
  wait(4s)
  place = middle_of(tab, "Hold to the light")
  double_click_at(tab, place)
  held = status(tab)
  expect held.starts_with("Sheet 1: ")
  wait(1s)
  click_at(tab, place)
  wait(100ms)
  expect status(tab) == bare

  for expected in [held, bare] {
    tab.press("l")
    wait(120ms)
    expect status(tab) == expected
  }

  double_click_at(tab, middle_of(tab, "Watch"))
  expect tab.has_text(css(".hint"), "The apprentice is at work.")
}

test "a double click on a folio sheet takes down none from the line behind it" with test_tabs {
  set_time_limit(20m)
  tab = open(width: 960, height: 680)
  wait(4s)
  press(tab, "l")
  first = status(tab)
  helpers.make_sheet(tab)
  keep_held(tab)
  kept = label(tab)
  wait(2s)
  expect open_folio(tab) == [kept]
  double_click_at(tab, (150, 120))
  expect status(tab) == "From the folio: {kept}"

  wait(1s)
  click_at(tab, (150, 120))
  wait(100ms)
  expect status(tab) == first and first.starts_with("Sheet 1: ")
}
