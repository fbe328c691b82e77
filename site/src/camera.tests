import test_tabs { BrowserTab, TestColor, css, wait }
import ./hand { Tool }
import ./helpers { color, draw, is_white, is_wood, open, press, stroke, wired }

const small_windows = [(667, 375), (568, 320), (844, 390), (320, 568)]

// The first and the last row of pixels that lie between the words above and the words below.
fn clear_rows(tab: BrowserTab) -> (F64, F64) {
  above = tab.bounding_boxes(css("h1, [role=status], .account")).map(box => box.y + box.height)
  below = tab.bounding_boxes(css(".hint, .bench")).map(box => box.y)
  (above.max() else panic("no heading"), (below.min() else panic("no bench")) - 1)
}

fn row(tab: BrowserTab, width: Int, y: F64) -> List<TestColor> {
  List.filled_by(width / 3, k => color(tab, F64(k * 3), y))
}

// The first and the last row in which the mold's frame is seen.
fn frame_rows(tab: BrowserTab, width: Int, height: Int) -> (F64, F64) {
  column = List.filled_by(height, y => color(tab, F64(width / 2), F64(y)))
  top = column.find_where(is_wood) else panic("no frame")
  (F64(top), F64(column.find_last_where(is_wood) else top))
}

// The line is full of sheets that are so thin that they're white all over.
fn open_with_full_line(width: Int, height: Int) -> BrowserTab {
  tab = open(width: width, height: height)
  tab.type("Watermark", "No wires")
  for _ in 0..7 {
    press(tab, "d")
    wait(1700ms)
    press(tab, "l")
  }

  press(tab, "l")
  wait(500ms)
  tab
}

test "in a small window, the words leave the screen and the sheets clear, and wire lands true"
    with test_tabs {
  set_time_limit(20m)
  tab = open_with_full_line(568, 320)
  for (width, height) in small_windows {
    tab.resize(width, height)
    wait(100ms)
    draw(tab)
    (top, bottom) = frame_rows(tab, width, height)
    for tool in Tool.all {
      tab.click(tool.title)
      (first, last) = clear_rows(tab)
      expect (width, tool, first <= top and bottom <= last) == (width, tool, true)
    }

    // The frame is 130 cells high.
    (cell, x, y) = ((bottom - top) / 130, F64(width / 2), (top + bottom) / 2)
    tab.click("Wire")
    stroke(tab, (x - cell * 70, y + cell * 40), (x - cell * 20, y + cell * 40))
    places = [
      (x - cell * 68, y + cell * 40),
      (x - cell * 22, y + cell * 40),
      (x - cell * 14, y + cell * 40),
      (x - cell * 45, y + cell * 32),
    ]
    expect wired(tab, places) == [true, true, false, false]
    tab.type("Watermark", "No wires")

    tab.click("Hold to the light")
    wait(2s)
    draw(tab)
    (first, last) = clear_rows(tab)
    expect not row(tab, width, first).any(is_white) and not row(tab, width, last).any(is_white)
    expect is_white(color(tab, x - cell * 70, y + cell * 58))
    for peg in -3..3 {
      expect is_white(color(tab, x + F64(peg) * cell * 27, y - cell * 60))
    }

    tab.click("Back to the vat")
    wait(1300ms)
  }
}
