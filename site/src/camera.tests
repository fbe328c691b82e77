import test_tabs { BrowserTab, TestColor, css, wait }
import ./hand { Hand, Tool }
import ./helpers {
  choose, color, draw, is_white, is_wood, keep_held, open, open_folio, press, says, store_sheets,
  stroke, wired,
}
import ./line { Line }
import ./mold { Label, Pulled }
import ./tally { Tally }

fn full_line() -> Line {
  var sheets = Line()
  for _ in 0..line.peg_count {
    sheets.add(Pulled { picture: [], label: Label { weight: 0, evenness: 0, tally: Tally {} } })
  }

  sheets
}

// The corners of the level frame, and of every sheet when the one from `peg` is held.
fn corners(peg: line.Peg, time: F32) -> List<Vec2> {
  var sheets = full_line()
  taking = Hand { at: line.peg_place(peg) + vec2(0, 8), is_pressed: true }
  for step in 0..150 {
    sheets.step(true, if step == 100 { taking } else { Hand {} })
  }

  expect sheets.held == peg

  var found = List<Vec2>()
  for side in [vec2(-1, -1), vec2(-1, 1), vec2(1, -1), vec2(1, 1)] {
    found.push((full.size() / 2 + frame.width) * side)
    for other in 0..line.peg_count {
      placed = sheets.place(other, Vec2.zero(), time)
      found.push(placed.center + (full.size() / 2 * side).rotate(placed.across))
    }
  }

  found
}

type Pixels = Int where 320 <= it <= 4000
type Percent = Int where 0 <= it <= 45

test "in any window, the level screen and the swaying sheets are seen whole between the controls" (
  width: Pixels,
  height: Pixels,
  header: Percent,
  footer: Percent,
  peg: line.Peg,
  time: u8,
) {
  size = vec2(F32(width), F32(height))
  viewport = Viewport {
    size,
    header: size.y * F32(header) / 100,
    footer: size.y * F32(footer) / 100,
  }

  view = for_viewport(viewport)
  expect (view.size.x / size.x / (view.size.y / size.y) - 1).abs() < 0.0001
  for corner in corners(peg, F32(time)) {
    seen = (corner - view.top_left) / view.size * size
    expect 0 < seen.x < size.x and viewport.header < seen.y < size.y - viewport.footer
  }
}

const smallest_windows = [(568, 320), (320, 568)]
const small_windows = [(667, 375), (568, 320), (844, 390), (320, 568)]

// The first and the last row of pixels that lie between the words above and the words below.
fn clear_rows(tab: BrowserTab) -> (F64, F64) {
  above = tab.bounding_boxes(css("h1, [role=status], .account")).map(box => box.y + box.height)
  below = tab.bounding_boxes(css(".hint, .bench")).map(box => box.y)
  (above.max() else panic("no heading"), (below.min() else panic("no bench")) - 1)
}

fn row(tab: BrowserTab, width: Int, y: F64) -> List<TestColor> {
  List.filled_by(width / 3, k => color(tab, F64(k * 3), y))
}

// The first and the last row in which the mold's frame is seen.
fn frame_rows(tab: BrowserTab, width: Int, height: Int) -> (F64, F64) {
  column = List.filled_by(height, y => color(tab, F64(width / 2), F64(y)))
  top = column.find_where(is_wood) else panic("no frame")
  (F64(top), F64(column.find_last_where(is_wood) else top))
}

// No initials are wider than these.
fn open_signed(has_touch: Bool) -> BrowserTab {
  tab = open(has_touch: has_touch)
  tab.type("Initials", "www")
  tab.press("enter")
  tab
}

// The line is full of sheets that are so thin that they're white all over.
fn open_with_full_line(has_touch: Bool) -> BrowserTab {
  tab = open_signed(has_touch)
  tab.type("Watermark", "No wires")
  for _ in 0..7 {
    press(tab, "d")
    wait(1700ms)
    press(tab, "l")
  }

  press(tab, "l")
  wait(500ms)
  tab
}

test "in a small window, the words leave the screen and the sheets clear, and wire lands true"
    with test_tabs {
  set_time_limit(20m)
  tab = open_with_full_line(each(false, true))
  for (width, height) in small_windows {
    tab.resize(width, height)
    tab.click("Wire")
    (x, low) = (F64(width / 2), (clear_rows(tab).0 + clear_rows(tab).1) / 2 + 45)
    stroke(tab, (x - 80, low), (x - 20, low))
    places = [(x - 78, low), (x - 22, low), (x - 12, low), (x - 50, low - 9)]
    expect wired(tab, places) == [true, true, false, false]
    tab.type("Watermark", "No wires")

    (top, bottom) = frame_rows(tab, width, height)
    for tool in Tool.all {
      tab.click(tool.title)
      (first, last) = clear_rows(tab)
      expect (width, tool, first <= top and bottom <= last) == (width, tool, true)
    }

    // The frame is 130 cells high.
    (cell, y) = ((bottom - top) / 130, (top + bottom) / 2)
    tab.click("Hold to the light")
    wait(2s)
    draw(tab)
    (first, last) = clear_rows(tab)
    expect not row(tab, width, first).any(is_white) and not row(tab, width, last).any(is_white)
    expect_sheets_clear(tab, width, height)
    expect is_white(color(tab, x - cell * 70, y + cell * 58))
    for peg in -3..3 {
      expect is_white(color(tab, x + F64(peg) * cell * 27, y - cell * 60))
    }

    tab.click("Back to the vat")
    wait(1300ms)
  }
}

test "at 960 by 680, the picture keeps its size and place" with test_tabs {
  set_time_limit(20m)
  tab = open(width: 960, height: 680, has_touch: each(false, true))
  wait(3s)
  draw(tab)
  (first, last) = clear_rows(tab)

  // A cell is 530 / 138 pixels high, so the frame reaches 249.6 pixels each way from the middle.
  expect frame_rows(tab, 960, 680) == (90, 588) and first < 64 and last > 596
}

// How much of the window the header and the footer take, once all that's in them is known to fit.
fn controls_in(tab: BrowserTab, width: Int, height: Int) -> (F64, F64) {
  (header, footer) = (tab.bounding_box(css("header")), tab.bounding_box(css("footer")))
  for box in tab.bounding_boxes(css("h1, [role=status], li, .hint, button, select, input")) {
    expect box.x >= 0 and box.x + box.width <= F64(width) and box.y + box.height <= F64(height)
    expect box.y >= 0 and (box.y + box.height <= header.height or box.y >= footer.y)
  }

  parts = tab.bounding_boxes(css("hgroup, .keepsakes button, .account li, .bench > *"))
  for k, part in parts { expect not parts[..k].any(other => other.overlaps(part)) }
  expect tab.count(css("button, select, input"))
    == (if tab.is_visible("Back to the vat") { 17 } else { 15 })
  expect tab.value("Initials") == "WWW" and not tab.overflows_horizontally("Initials")
  expect footer.y - header.height > F64(height) * 0.4
  (header.height, footer.height)
}

// Otherwise the picture would jump in the middle of the work.
test "every control is in the window, and nothing that they say changes their height"
    with test_tabs {
  set_time_limit(20m)
  tab = open_signed(each(false, true))
  windows =
    List.filled_by(16, k => (320 + k * 47, 568)) + List.filled_by(12, k => (568 + k * 33, 320))
  var heights = List<(F64, F64)>()
  for key in ["1", "3", "4", "l", "k", "f"] {
    tab.resize(640, 500)

    // Keep then says that the folio is full, and the last sheet has the longest heading.
    if key == "k" { store_sheets(tab, 12, lightest: 1000) }
    tab.press(key)
    if key == "k" {
      expect says(tab, "The folio is full. Discard a sheet to make room.")
    }

    if key == "f" { choose(tab, 12) }
    if key == "4" { stroke(tab, (200, 200), (300, 200)) }
    wait(if key == "3" { 20s } else { 100ms })
    found = windows.map(((width, height)) => {
      tab.resize(width, height)
      controls_in(tab, width, height)
    })

    if heights.is_empty() { heights = found } else { expect found == heights }
  }
}

test "in the smallest windows, no button covers a folio sheet, and all of a full folio can be reached"
    with test_tabs {
  set_time_limit(20m)
  tab = open_with_full_line(each(false, true))
  store_sheets(tab, 11, lightest: 1000)
  press(tab, "l")
  keep_held(tab)
  for (width, height) in smallest_windows {
    tab.resize(width, height)
    _ = controls_in(tab, width, height)
  }

  for (width, height) in smallest_windows {
    tab.resize(width, height)
    expect open_folio(tab).size == 12 and not tab.overflows_horizontally(css("dialog"))
    for place in 1..=12 {
      mount = css("li:nth-child({place}) .mount")
      tab.hover(mount)
      expect is_in_window(tab.bounding_box(mount), width, height)
      expect is_in_window(tab.bounding_box("Close"), width, height)
    }

    choose(tab, 12)
    wait(2s)
    draw(tab)
    expect_sheets_clear(tab, width, height)
  }
}

// The sheets are white, and lie between the header and the footer.
fn expect_sheets_clear(tab: BrowserTab, width: Int, height: Int) {
  (header, footer) = controls_in(tab, width, height)
  column = List.filled_by(height, y => color(tab, F64(width / 2), F64(y)))
  top = column.find_where(is_white) else panic("no sheet")
  foot = column.find_last_where(is_white) else top
  expect header < F64(top) and F64(foot) < F64(height) - footer and foot - top > 120
}

fn is_in_window(box: test_tabs.BoundingBox, width: Int, height: Int) -> Bool {
  min(box.x, box.y) >= 0 and box.x + box.width <= F64(width) and box.y + box.height <= F64(height)
}
