// What the tests that open the page have in common.
import shading { Vec4, vec4 }
import test_tabs { BrowserTab, TestColor, becomes_true, css, open_blank_tab, wait }
import ./folio { Leaf }
import ./hand { Tool }
import ./layout
import ./mold { Label, Pulled }
import ./snapshot
import ./tally { Tally }

pub const bare = "The screen is bare. Dip it in the vat."

// In a window of 640 by 500, a cell is about 2.5 pixels wide, and the screen covers from (107, 103)
// to (533, 397).
pub fn open_to_watch(
  width: Int = 640,
  height: Int = 500,
  has_touch: Bool = false,
  browser: Str = "tab",
) -> BrowserTab {
  tab = open_blank_tab(browser: browser)
  tab.add_gpu()
  if has_touch { tab.add_touch_screen() }
  tab.resize(width, height)
  tab.visit("/")
  tab.set_gpu_drawing(false)
  tab.set_frame_rate(15)
  tab
}

// The same, but it takes over from the apprentice as the first dip begins.
pub fn open(width: Int = 640, height: Int = 500, has_touch: Bool = false) -> BrowserTab {
  tab = open_to_watch(width: width, height: height, has_touch: has_touch)
  tab.click("Tilt")
  tab
}

pub fn open_to_drain() -> BrowserTab {
  tab = open()
  wait(3s)
  expect status(tab) == "The water is draining."
  tab
}

// Loads the page again, and takes over as `open` does.
pub fn reload(tab: BrowserTab) {
  tab.reload()
  tab.set_gpu_drawing(false)
  tab.set_frame_rate(15)
  tab.click("Tilt")
  wait(200ms)
}

// The GPU is drawn in software, and takes seconds over a frame. Turning it on draws one, so it's
// turned off again before any time can pass.
pub fn draw_now(tab: BrowserTab) {
  tab.set_gpu_drawing(true)
  tab.set_gpu_drawing(false)
}

// Gives the page time to show the last step, and draws it.
pub fn draw(tab: BrowserTab) {
  wait(70ms)
  draw_now(tab)
}

pub fn color(tab: BrowserTab, x: F64, y: F64) -> TestColor { tab.color_at(css("canvas"), x, y) }

pub fn brightness(color: TestColor) -> Int { (color.r + color.g + color.b) / 3 }

pub fn point(tab: BrowserTab, x: F64, y: F64) { tab.point_at(css("canvas"), x, y) }

pub fn press_at(tab: BrowserTab, x: F64, y: F64, time: Duration) {
  point(tab, x, y)
  tab.pointer_down()
  wait(time)
  tab.pointer_up()
}

pub fn status(tab: BrowserTab) -> Text { tab.texts(css("[role=status]")).join("") }

pub fn hint(tab: BrowserTab) -> Text { tab.texts(css(".hint")).join("") }

// The Watch button and the hint have to agree.
pub fn is_watching(tab: BrowserTab) -> Bool {
  is_pressed = tab.attribute("Watch", "aria-pressed") == "true"
  expect hint(tab).starts_with("The apprentice is at work.") == is_pressed
  is_pressed
}

// The tool that's chosen, or else "Watch".
pub fn chosen_tool(tab: BrowserTab) -> Text { tab.name_of(css("[aria-pressed=true]")) }

// The percentages that are floating, settled and spilled.
pub fn account(tab: BrowserTab) -> List<Int> {
  tab.texts(css(".account li")).map(text => text.cut('%').0.to_int() else panic("no number"))
}

// The row of pixels across the middle of the screen, or of the sheet.
pub fn middle_row(tab: BrowserTab, lower_by: F64 = 0) -> List<TestColor> {
  List.filled_by(18, k => color(tab, 150 + F64(k) * 20, 250 + lower_by))
}

// The most that the brightness changes from one pixel to the next, along a short row.
pub fn roughness(tab: BrowserTab, x: F64, y: F64) -> Int {
  levels = List.filled_by(41, k => brightness(color(tab, x + F64(k), y)))
  List.filled_by(40, k => (levels[k + 1] - levels[k]).abs()).max() else 0
}

pub fn is_blue(color: TestColor) -> Bool { color.b > color.r + 40 }

pub fn is_white(color: TestColor) -> Bool { min(color.r, min(color.g, color.b)) > 222 }

pub fn is_wood(color: TestColor) -> Bool { color.r > color.g + 20 and color.g > color.b + 10 }

pub fn is_copper(color: TestColor) -> Bool { color.r > color.g + 25 and color.r > color.b + 45 }

// Whether the last picture has wire at a place, or within a few pixels above or below it.
pub fn has_wire_near(tab: BrowserTab, x: F64, y: F64) -> Bool {
  List.filled_by(7, k => color(tab, x, y - 3 + F64(k))).any(is_copper)
}

// Draws a picture, and looks for wire at each of these places.
pub fn wired(tab: BrowserTab, places: [(F64, F64)]) -> List<Bool> {
  wait(300ms)
  draw(tab)
  places.map(((x, y)) => has_wire_near(tab, x, y))
}

// Which side of the mold is down, going by the two ends of its far edge. A raised end looks larger,
// and a lowered one smaller.
pub fn slope(tab: BrowserTab) -> Str {
  wait(400ms)
  draw(tab)
  expect is_wood(color(tab, 320, 94))
  is_raised = [170.0, 470.0].map(x => is_wood(color(tab, x, 83)))
  is_lowered = [170.0, 470.0].map(x => is_wood(color(tab, x, 104)))
  match (is_raised[0], is_raised[1], is_lowered[0], is_lowered[1]) {
    (false, false, false, false) => "level"
    (false, true, true, false) => "left"
    (true, false, false, true) => "right"
    (true, true, false, false) => "up"
    (false, false, true, true) => "down"
    else => "askew"
  }
}

// Presses a key, and gives the page a frame in which to show what it did.
pub fn press(tab: BrowserTab, key: Str) {
  tab.press(key)
  wait(100ms)
}

pub fn type_keys(tab: BrowserTab, keys: Str) {
  for key in keys.split(' ') { press(tab, key) }
}

pub fn tab_to(tab: BrowserTab, target: Str) {
  for _ in 0..20 {
    tab.press("tab")
    if tab.is_focused(target) { return }
  }

  panic("Tab never reaches {target}")
}

pub fn choices(tab: BrowserTab) -> List<Text> { tab.texts(css("option:checked")) }

// Presses every key that a tip names, and expects each to do its job and leave the lists alone.
pub fn try_shortcuts(tab: BrowserTab, modifier: Str) {
  before = choices(tab)
  for k, tool in reverse Tool.all {
    tab.press("{modifier}{k + 1}")
    expect tab.attribute(tool.title, "aria-pressed") == "true"
  }

  press(tab, "{modifier}d")
  expect status(tab) == "Dipping…" and choices(tab) == before
  wait(1700ms)
  press(tab, "{modifier}l")
  expect status(tab).starts_with("Sheet ") and choices(tab) == before
}

pub fn offers_own(tab: BrowserTab) -> Bool { tab.count(css("option", text: "Your own")) == 1 }

// Picks from the Watermark list.
pub fn pick(tab: BrowserTab, title: Str) {
  tab.type("Watermark", title)
  wait(100ms)
  expect choices(tab)[1] == title
}

// Lifts the first sheet and comes back, so that no fiber hides the wires.
pub fn clear_screen(tab: BrowserTab) {
  wait(2s)
  for key in ["l", "l"] { press(tab, key) }
  wait(300ms)
}

// The screen is bare and has no wires, and this tool is in hand.
pub fn open_bare(title: Str, width: Int = 640, height: Int = 500) -> BrowserTab {
  tab = open(width: width, height: height)
  clear_screen(tab)
  pick(tab, "No wires")
  tab.click(title)
  tab
}

pub fn let_drain(tab: BrowserTab, within: Duration = 30s) {
  expect becomes_true(within, () => status(tab).starts_with("Drained."))
}

// Draws a straight stroke, in 400 ms.
pub fn stroke(tab: BrowserTab, from: (F64, F64), to: (F64, F64)) {
  point(tab, from.0, from.1)
  tab.pointer_down()
  wait(200ms)
  point(tab, to.0, to.1)
  wait(200ms)
  tab.pointer_up()
}

// Presses Save picture, and returns the PNG.
pub fn save_picture(tab: BrowserTab) -> List<u8> {
  saved_before = tab.downloads().size
  tab.set_gpu_drawing(true)
  tab.click("Save picture")
  wait(70ms)
  tab.set_gpu_drawing(false)
  expect becomes_true(60s, () => tab.downloads().size > saved_before)
  [file] = tab.downloads()[saved_before..] else panic("more than one file")
  expect file.name == "paper-sheet.png"
  file.body
}

// Makes a sheet in two seconds or more, and holds it to the light. A longer wait makes it heavier.
pub fn make_sheet(tab: BrowserTab, draining: Duration = 0s) {
  press(tab, "d")
  wait(1700ms + draining)
  press(tab, "l")
}

// Sheet 1 is thin, and is on its way to the light.
pub fn open_at_light(width: Int = 640, height: Int = 500) -> BrowserTab {
  tab = open(width: width, height: height)
  wait(2s)
  press(tab, "l")
  tab
}

// The browser stores files in its own time.
pub fn says(tab: BrowserTab, words: Str) -> Bool { becomes_true(5s, () => tab.is_visible(words)) }

pub fn keep_held(tab: BrowserTab) {
  tab.click("Keep")
  expect says(tab, "Kept")
}

// Stores sheets of even cotton as another tab would. Each weighs a gram more than the last.
pub fn store_sheets(tab: BrowserTab, count: Int, lightest: Int = 1) {
  picture = snapshot.of(layout.full.cell_count(), _ => (vec4(0.7, 0, 0, 0), Vec4.zero()))
  for serial in 1..=count {
    label = Label { weight: lightest + serial - 1, evenness: 100, tally: Tally { settled: 1 } }
    tab.store_file("folio/{serial}", Leaf { serial, sheet: Pulled { picture, label } }.to_bytes())
  }
}

// The held sheet's weight and evenness.
pub fn label(tab: BrowserTab) -> Text { status(tab).cut_text(": ").1 else panic("none is held") }

// The labels in the open folio, once it has been read.
pub fn folio_labels(tab: BrowserTab) -> List<Text> {
  wait(200ms)
  expect becomes_true(5s, () => tab.has_text(css("dialog.folio"), " of 12 sheets"))
  tab.texts(css(".mount"))
}

pub fn open_folio(tab: BrowserTab) -> List<Text> {
  tab.press("f")
  folio_labels(tab)
}

// Chooses a sheet from the open folio. The first has place 1.
pub fn choose(tab: BrowserTab, place: Int) {
  tab.click(css("li:nth-child({place}) .mount"))
  wait(100ms)
  expect status(tab).starts_with("From the folio: ")
}
