// These open the page, and look in the folio.
import test_tabs { BrowserTab, TestColor, css, wait }
import ./helpers {
  account, brightness, choices, choose, color, draw, draw_now, folio_labels, is_watching, keep_held,
  label, let_drain, make_sheet, open, open_at_light, open_folio, open_to_watch, point, press,
  press_at, reload, save_picture, says, slope, status, store_sheets, stroke, tab_to,
}

fn is_open(tab: BrowserTab) -> Bool { tab.count(css("dialog.folio")) == 1 }

test "an empty folio says how to keep a sheet, and F, Escape and Close each go back"
    with test_tabs {
  set_time_limit(20m)
  tab = open()
  wait(3s)
  press(tab, "k")
  for way in ["f", "escape", "Close"] {
    expect open_folio(tab) == []
    expect tab.has_text(
      css("dialog"),
      "To keep a sheet, hold it to the light, and press Keep or K.",
    )
    before = (status(tab), account(tab))
    for key in ["d", "l", "k", "ctrl+f"] { press(tab, key) }
    wait(2s)
    expect is_open(tab) and (status(tab), account(tab)) == before

    if way == "Close" { tab.click(way) } else { tab.press(way) }
    wait(1s)
    expect not is_open(tab) and status(tab) == before.0 and account(tab) != before.1
  }
}

fn small_picture(tab: BrowserTab, place: Int, x: F64, y: F64) -> TestColor {
  target = css("li:nth-child({place}) canvas")
  box = tab.bounding_box(target)
  tab.color_at(target, box.width * x, box.height * y)
}

test "the folio has each sheet's own backlit picture and label, latest kept first" with test_tabs {
  set_time_limit(20m)
  tab = open()
  tab.type("Pulp", "Night sky")
  wait(6s)
  press(tab, "l")
  keep_held(tab)
  blue = label(tab)
  tab.type("Pulp", "Plain cotton")
  make_sheet(tab, draining: 6s)
  keep_held(tab)
  pale = label(tab)

  // The second time, they have to be drawn on another GPU while the folio is open.
  for has_lost_gpu in [false, true] {
    if has_lost_gpu {
      tab.lose_gpu(missing_for: 100ms)
      wait(3s)
    } else {
      tab.set_gpu_drawing(true)
      expect open_folio(tab) == [pale, blue] and pale != blue
    }

    (first, second) = (small_picture(tab, 1, 0.2, 0.2), small_picture(tab, 2, 0.2, 0.2))
    expect brightness(first) > 190 and first.r > first.b and second.b > second.r + 40
    expect brightness(small_picture(tab, 1, 0.012, 0.012)) == 0
  }
}

test "F leaves a list as it was, does its job once if it's held, and leaves the arrows their job"
    with test_tabs {
  set_time_limit(20m)
  tab = open()
  tab.type("Watermark", "Sun")
  tab.click("Stir")
  tab_to(tab, "Watermark")
  for opens in [true, false] {
    tab.key_down("f")
    wait(100ms)
    tab.key_repeat("f")
    tab.key_up("f")
    wait(100ms)
    expect is_open(tab) == opens and choices(tab)[1] == "Sun"
  }

  press(tab, "down")
  expect choices(tab)[1] == "Boat"

  // Once the mouse has used the list, the arrows tilt.
  tab.click("Watermark")
  tab.press("escape")
  press(tab, "shift+f")
  expect is_open(tab)
  for key in ["shift+f", "down"] { press(tab, key) }
  expect not is_open(tab) and choices(tab)[1] == "Boat"
}

test "a jug and an arrow that are let go in the folio don't stay held" with test_tabs {
  set_time_limit(20m)
  tab = open_at_light()
  for key in ["l", "7"] { press(tab, key) }
  wait(500ms)
  point(tab, 320, 250)
  tab.pointer_down()
  tab.key_down("left")
  wait(300ms)
  press(tab, "f")
  tab.pointer_up()
  tab.key_up("left")
  press(tab, "f")
  let_drain(tab, within: 10s)
  expect slope(tab) == "level"
}

test "the apprentice waits while the folio is open, and then goes on" with test_tabs {
  set_time_limit(20m)
  tab = open_to_watch()
  wait(500ms)
  tab.click("Folio")
  wait(40s)
  expect status(tab) == "Dipping…"
  tab.click("Close")
  wait(2s)
  expect status(tab) == "The water is draining." and is_watching(tab)
}

// Pixels from all over the held sheet, in a window of 640 by 500.
fn held_pixels(tab: BrowserTab) -> List<TestColor> {
  List.filled_by(18 * 12, k => color(tab, 135 + F64(k % 18) * 21, 148 + F64(k / 18) * 21))
}

// The two tabs run side by side, so their sheets sway together.
test "a sheet from the folio has the same pixels in my hands as the one that was kept"
    with test_tabs {
  set_time_limit(20m)
  (keeper, borrower) = (open(), open())
  borrower.type("Pulp", "Ember")
  wait(6s)
  for tab in [keeper, borrower] { tab.press("l") }
  wait(100ms)
  keep_held(keeper)
  for tab in [keeper, borrower] { tab.press("f") }
  expect folio_labels(borrower) == [label(keeper)]
  keeper.press("f")
  choose(borrower, 1)
  wait(2s)
  draw(borrower)
  draw_now(keeper)
  expect held_pixels(borrower) == held_pixels(keeper)
  expect held_pixels(borrower).any(seen => seen.b > seen.r + 40)

  // The borrower's own sheet has gone up to the first peg, and comes down again when it's pressed.
  expect brightness(color(borrower, 115, 95)) > brightness(color(keeper, 115, 95)) + 60
  press_at(borrower, 115, 95, 100ms)
  wait(1s)
  draw(borrower)
  expect status(borrower).starts_with("Sheet 1: ") and borrower.is_visible("Keep")
  expect not held_pixels(borrower).any(seen => seen.b > seen.r + 40)
}

test "after a reload, a kept sheet is just as it was, and takes no number" with test_tabs {
  set_time_limit(20m)
  tab = open()
  let_drain(tab)
  press(tab, "l")
  tab.press("k")
  tab.press("k")
  expect says(tab, "Kept")
  (words, figures, saved) = (label(tab), account(tab), save_picture(tab))

  tab.resize(390, 800)
  reload(tab)
  expect open_folio(tab) == [words]
  choose(tab, 1)
  expect (status(tab), account(tab)) == ("From the folio: {words}", figures)
  point(tab, 195, 400)
  tab.pointer_down()
  wait(1s)
  tab.pointer_up()
  expect save_picture(tab) == saved

  make_sheet(tab)
  expect status(tab).starts_with("Sheet 1: ") and tab.is_visible("Keep")
}

test "a kept sheet outlasts its peg, and the apprentice keeps none" with test_tabs {
  set_time_limit(20m)
  tab = open_at_light()
  keep_held(tab)
  first = label(tab)
  tab.click("Watch")
  for _ in 0..120 {
    if not status(tab).starts_with("Sheet 8: ") { wait(2s) }
  }

  eighth = status(tab)
  expect eighth.starts_with("Sheet 8: ") and open_folio(tab) == [first]
  choose(tab, 1)
  wait(12s)
  expect status(tab) == "From the folio: {first}" and not tab.is_visible("Keep")
  press_at(tab, 115, 95, 100ms)
  expect status(tab) == eighth and tab.is_visible("Keep")
}

// The two tabs run side by side, and only one opens the folio.
test "a sheet that's draining when the folio opens comes out as if it hadn't" with test_tabs {
  set_time_limit(20m)
  (tab, plain) = (open(), open())
  wait(2s)
  for either in [tab, plain] { either.press("l") }
  wait(100ms)
  keep_held(tab)
  for either in [tab, plain] { either.press("d") }
  wait(3s)
  tab.click("Pour madder")
  expect account(tab)[0] > 20 and open_folio(tab).size == 1

  tab.key_down("right")
  tab.point_at(css("dialog"), 300, 400)
  tab.pointer_down()
  wait(200ms)
  tab.point_at(css("dialog"), 400, 300)
  tab.pointer_up()
  choose(tab, 1)
  tab.key_repeat("right")
  stroke(tab, (300, 250), (400, 300))
  tab.key_up("right")
  wait(20s)
  plain.press("l")
  wait(100ms)
  expected = (status(plain), account(plain), save_picture(plain))
  plain.close()

  tab.click("Back to the vat")
  wait(100ms)
  expect status(tab) == "The water is draining."
  let_drain(tab)
  press(tab, "l")
  expect status(tab).starts_with("Sheet 2: ")
  expect (status(tab), account(tab), save_picture(tab)) == expected
}

test "closing the folio gives the focus back to the button that had it" with test_tabs {
  set_time_limit(20m)
  tab = open()
  wait(3s)
  tab_to(tab, "Hold to the light")
  for key in ["f", "f"] { press(tab, key) }
  expect tab.is_focused("Hold to the light")
}

test "with an empty line, a folio sheet outlasts a lost GPU, and discarding it leads back to the dip"
    with test_tabs {
  set_time_limit(20m)
  tab = open()
  store_sheets(tab, 1, lightest: 56)
  expect open_folio(tab).size == 1
  choose(tab, 1)
  tab.lose_gpu(missing_for: 100ms)
  wait(3s)
  draw(tab)
  expect held_pixels(tab).all(seen => brightness(seen) > 180)

  for step in ["Discard", "Yes, discard it"] { tab.click(step) }
  expect says(tab, "The folio is empty.")
  press(tab, "f")
  expect status(tab) == "Dipping…"
  wait(3s)
  expect status(tab) == "The water is draining."
}

test "what's picked with a folio sheet in my hands leaves it alone, and makes the next sheet"
    with test_tabs {
  set_time_limit(20m)
  tab = open(width: 960, height: 680)
  let_drain(tab)
  press(tab, "l")
  keep_held(tab)
  expect open_folio(tab).size == 1
  choose(tab, 1)
  tab.type("Pulp", "Plain cotton")
  tab.type("Watermark", "No wires")
  wait(100ms)
  expect status(tab) == "From the folio: 71 g/m², 55% even"

  tab.click("Back to the vat")
  wait(3s)
  press(tab, "d")
  let_drain(tab)
  press(tab, "l")
  expect status(tab) == "Sheet 2: 72 g/m², 65% even"
}
