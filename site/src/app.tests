import test_tabs { BrowserTab, TestColor, css, open_blank_tab, wait }

// In a window of this size, a cell is about 2.5 pixels wide, and the screen covers from (110, 105)
// to (530, 395).
fn open() -> BrowserTab {
  tab = open_blank_tab()
  tab.add_gpu()
  tab.resize(640, 500)
  tab.visit("/")
  tab.set_gpu_drawing(false)
  tab.set_frame_rate(15)
  tab
}

// The GPU is drawn in software, so it only draws when a test is about to look.
fn draw(tab: BrowserTab) {
  tab.set_gpu_drawing(true)
  wait(70ms)
  tab.set_gpu_drawing(false)
}

fn color(tab: BrowserTab, x: F64, y: F64) -> TestColor { tab.color_at(css("canvas"), x, y) }

fn brightness(color: TestColor) -> Int { (color.r + color.g + color.b) / 3 }

test "a wooden mold full of pale and blue pulp hangs over a dark vat" with test_tabs {
  set_time_limit(5m)
  tab = open()
  wait(100ms)
  draw(tab)
  (vat, wood) = (color(tab, 30, 250), color(tab, 320, 96))
  (pale, blue) = (color(tab, 320, 350), color(tab, 160, 350))
  expect brightness(vat) < 100 and vat.b > vat.r
  expect wood.r > wood.g + 20 and wood.g > wood.b + 10
  expect brightness(pale) > 140
  expect blue.b > blue.r + 40
}

// The most that the brightness changes from one pixel to the next, along a short row.
fn roughness(tab: BrowserTab, x: F64, y: F64) -> Int {
  levels = List.filled_by(41, k => brightness(color(tab, x + F64(k), y)))
  List.filled_by(40, k => (levels[k + 1] - levels[k]).abs()).max() else 0
}

test "single strands show in the vat and on the screen" with test_tabs {
  set_time_limit(5m)
  tab = open()
  wait(1s)
  draw(tab)
  expect roughness(tab, 20, 250) > 8
  expect roughness(tab, 130, 350) > 8
}
