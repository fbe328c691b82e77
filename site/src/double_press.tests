// These open the page, and press twice in one place.
import test_tabs { BrowserTab, becomes_true, css, wait }
import ./hand { Tool }
import ./helpers {
  account, bare, choose, folio_labels, is_watching, keep_held, label, let_drain, make_sheet, open,
  open_folio, open_to_watch, press, status, store_sheets,
}

type Pointing = mouse | finger

// In the window's pixels.
type Place = (F64, F64)

fn middle_of(tab: BrowserTab, target: Str) -> Place {
  box = tab.bounding_box(target)
  (box.x + box.width / 2, box.y + box.height / 2)
}

// Presses whatever is there.
fn click_at(tab: BrowserTab, place: Place, pointing: Pointing = :mouse) {
  top = if tab.count(css("dialog")) == 0 { css("html") } else { css("dialog") }
  box = tab.bounding_box(top)
  (x, y) = (place.0 - box.x, place.1 - box.y)
  if pointing is :finger {
    tab.finger_down(top, x, y)
    tab.finger_up()
  } else {
    tab.point_at(top, x, y)
    tab.pointer_down()
    tab.pointer_up()
  }
}

fn double_click_at(tab: BrowserTab, place: Place, pointing: Pointing = :mouse) {
  click_at(tab, place, pointing: pointing)
  wait(120ms)
  click_at(tab, place, pointing: pointing)
  wait(100ms)
}

// The two tabs run side by side, and only one presses twice.
test "a double click or tap on Back to the vat leaves the wet sheet draining" with test_tabs {
  set_time_limit(20m)
  pointing = each(Pointing.all)
  tabs = [1, 2].map(_ => open(width: 960, height: 680, has_touch: pointing is :finger))
  (twice, once) = (tabs[0], tabs[1])
  wait(2s)
  for tab in tabs { tab.press("l") }
  wait(100ms)
  keep_held(twice)
  for tab in tabs { tab.press("d") }
  wait(4s)
  for tab in tabs { tab.press("f") }
  for tab in tabs {
    expect folio_labels(tab).size == 1
    choose(tab, 1)
  }

  wait(2s)
  place = middle_of(twice, "Back to the vat")
  for tab in tabs { click_at(tab, place, pointing: pointing) }
  wait(120ms)
  click_at(twice, place, pointing: pointing)
  wait(100ms)
  expect (status(twice), account(twice)[2]) == ("The water is draining.", 2)

  for tab in tabs { let_drain(tab) }
  for tab in tabs { press(tab, "l") }
  expect status(twice).starts_with("Sheet 2: ")
  expect (status(twice), account(twice)) == (status(once), account(once))
}

test "a double click on Hold to the light or Watch is one press, and two Ls are two"
    with test_tabs {
  set_time_limit(20m)
  tab = open(width: 960, height: 680)
  wait(4s)
  place = middle_of(tab, "Hold to the light")
  double_click_at(tab, place)
  held = status(tab)
  expect held.starts_with("Sheet 1: ")
  wait(1s)
  click_at(tab, place)
  wait(100ms)
  expect status(tab) == bare

  for expected in [held, bare] {
    tab.press("l")
    wait(120ms)
    expect status(tab) == expected
  }

  double_click_at(tab, middle_of(tab, "Watch"))
  expect is_watching(tab)
}

test "a double click on a folio sheet takes down none from the line behind it" with test_tabs {
  set_time_limit(20m)
  tab = open(width: 960, height: 680)
  wait(4s)
  press(tab, "l")
  first = status(tab)
  make_sheet(tab)
  keep_held(tab)
  kept = label(tab)
  wait(2s)
  expect open_folio(tab) == [kept]
  double_click_at(tab, (150, 120))
  expect status(tab) == "From the folio: {kept}"

  wait(1s)
  click_at(tab, (150, 120))
  wait(100ms)
  expect status(tab) == first and first.starts_with("Sheet 1: ")
}

// The buttons' names, up to any comma. `screen` writes one as "[Watch, on]".
fn buttons(tab: BrowserTab) -> List<Text> {
  tab.screen().split('[').list()[1..].map(part => part.cut(']').0.cut(',').0)
}

// All that the page shows, but for any tooltip, which comes of where the pointer rests.
fn outcome(tab: BrowserTab) -> (Text, Int) {
  tip = tab.texts(css("[role=tooltip]")).join("")
  (tab.screen().lines().filter(line => line != tip).join("\n"), tab.downloads().size)
}

// The two tabs run side by side, and only one presses twice.
test "on every button that the page shows, a double click or tap does just what one does"
    with test_tabs {
  set_time_limit(20m)
  pointing = each(Pointing.all)
  tabs = ["twice", "once"].map(name => open_to_watch(browser: name))
  (twice, once) = (tabs[0], tabs[1])
  for tab in tabs { store_sheets(tab, 1) }
  tour = Tool.all.map(tool => Text(tool.title))
    + ["Folio", "1 g/m², 100% even", "Back to the vat", "Watch", "Watch", "Hold to the light"]
    + ["Keep", "Kept", "Save picture", "Dip", "Folio", "Close", "Folio", "1 g/m², 100% even"]
    + ["Discard", "No", "Discard", "Yes, discard it"]

  var seen = Set<Text>()
  for button in tour {
    for name in buttons(once) { _ = seen.add(name) }
    place = middle_of(once, button)
    for tab in tabs { click_at(tab, place, pointing: pointing) }
    wait(120ms)
    click_at(twice, place, pointing: pointing)
    wait(600ms)

    // The browser stores and saves files in its own time.
    if button == "Save picture" {
      expect becomes_true(60s, () => tabs.all(tab => not tab.downloads().is_empty()))
    }

    _ = becomes_true(1s, () => outcome(twice) == outcome(once))
    expect (button, outcome(twice)) == (button, outcome(once))
  }

  for name in seen {
    expect name.ends_with(" g/m²") or tour.any(button => button.cut(',').0 == name)
  }
}

test "a double click or tap on a folio sheet leaves alone whatever control lies behind it"
    with test_tabs {
  set_time_limit(20m)
  tab = open(width: 960, height: 560)
  store_sheets(tab, 12)
  for pointing in Pointing.all {
    for control in ["Pulp", "Watermark", "Initials", "Dip", "Watch"] {
      behind = tab.bounding_box(control)
      expect open_folio(tab).size == 12
      sheet = tab.bounding_boxes(css(".mount")).first_where(box => box.overlaps(behind))
        else panic("no sheet is over it")

      place = (max(sheet.x, behind.x) + 3, max(sheet.y, behind.y) + 3)
      double_click_at(tab, place, pointing: pointing)
      expect status(tab).starts_with("From the folio: ") and not is_watching(tab)
      expect (control, tab.is_focused(control), tab.count(css("select:open")))
        == (control, false, 0)
      wait(500ms)
    }
  }
}

test "a second press does nothing in the folio either, however that came to be there"
    with test_tabs {
  set_time_limit(20m)
  tab = open()
  press(tab, "f")
  close = middle_of(tab, "Close")
  for (rest, is_left_open) in [(100ms, false), (500ms, true), (0ms, false)] {
    click_at(tab, close)
    expect tab.is_visible("Close") == is_left_open
    if not is_left_open { tab.press("f") }
    wait(rest)
  }
}

// Watch is a switch, so it shows whether one press counted or two.
test "a second press counts once it's over half a second or ten pixels from the first"
    with test_tabs {
  set_time_limit(20m)
  tab = open(width: 1200, height: 680)
  (x, y) = middle_of(tab, "Watch")
  for held in [0ms, 600ms] {
    for (gap, dx, dy, counts) in [
      (0ms, 0.0, 0.0, false),
      (490ms, 0.0, 0.0, false),
      (510ms, 0.0, 0.0, true),
      (120ms, -10.0, 0.0, false),
      (120ms, -11.0, 0.0, true),
      (120ms, 7.0, -7.0, false),
      (120ms, 8.0, -8.0, true),
    ] {
      before = is_watching(tab)
      for (place, rest) in [((x, y), gap), ((x + dx, y + dy), 510ms)] {
        tab.point_at(css("html"), place.0, place.1)
        tab.pointer_down()
        wait(held)
        tab.pointer_up()
        wait(rest)
      }

      expect (held, gap, dx, is_watching(tab) == before) == (held, gap, dx, counts)
    }
  }
}

test "a press that did nothing holds up no other, and nor does a key or a press on the picture"
    with test_tabs {
  set_time_limit(20m)
  tab = open()
  watch = middle_of(tab, "Watch")
  for expected in [true, true, false, false] {
    click_at(tab, watch)
    wait(300ms)
    expect is_watching(tab) == expected
  }

  for key in ["enter", "enter", "space", "space"] {
    before = is_watching(tab)
    tab.press(key)
    expect is_watching(tab) != before
  }

  wait(1s)
  tab.click("Wire")
  for _ in 0..2 {
    before = tab.stored(:local, "drawing")
    click_at(tab, (300, 200))
    wait(120ms)
    expect tab.stored(:local, "drawing") != before
  }
}

test "a double click that begins on a disabled button does nothing, as one click does"
    with test_tabs {
  set_time_limit(20m)
  tab = open()
  place = middle_of(tab, "Hold to the light")
  wait(1500ms)
  expect tab.is_disabled("Hold to the light")
  click_at(tab, place)
  wait(400ms)
  expect tab.is_enabled("Hold to the light")
  click_at(tab, place)
  wait(100ms)
  expect status(tab) == "The water is draining."
}
