// What the tests that open the page have in common.
import test_tabs { BrowserTab, TestColor, css, open_blank_tab, wait }

// In a window of this size, a cell is about 2.5 pixels wide, and the screen covers from (107, 103)
// to (533, 397).
pub fn open_to_watch() -> BrowserTab {
  tab = open_blank_tab()
  tab.add_gpu()
  tab.resize(640, 500)
  tab.visit("/")
  tab.set_gpu_drawing(false)
  tab.set_frame_rate(15)
  tab
}

// The same, but it takes over from the apprentice as the first dip begins.
pub fn open() -> BrowserTab {
  tab = open_to_watch()
  tab.click("Tilt")
  tab
}

// The GPU is drawn in software, so it only draws when a test is about to look.
pub fn draw(tab: BrowserTab) {
  tab.set_gpu_drawing(true)
  wait(70ms)
  tab.set_gpu_drawing(false)
}

pub fn color(tab: BrowserTab, x: F64, y: F64) -> TestColor { tab.color_at(css("canvas"), x, y) }

pub fn brightness(color: TestColor) -> Int { (color.r + color.g + color.b) / 3 }

pub fn point(tab: BrowserTab, x: F64, y: F64) { tab.point_at(css("canvas"), x, y) }

pub fn press_at(tab: BrowserTab, x: F64, y: F64, time: Duration) {
  point(tab, x, y)
  tab.pointer_down()
  wait(time)
  tab.pointer_up()
}

pub fn status(tab: BrowserTab) -> Text { tab.texts(css("[role=status]")).join("") }

// The percentages that are floating, settled and spilled.
pub fn account(tab: BrowserTab) -> List<Int> {
  tab.texts(css(".account li")).map(text => text.cut('%').0.to_int() else panic("no number"))
}
