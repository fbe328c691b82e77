import test_tabs { BrowserTab, TestColor, becomes_true, css, wait }
import ./hand { Tool }
import ./helpers {
  account, bare, brightness, choices, chosen_tool, color, draw, hint, is_copper, is_watching,
  is_white, is_wood, let_drain, open, open_bare, open_to_watch, point, press, press_at, slope,
  status, tab_to, wired,
}
import ./pulp { Pulp }
import ./watermarks { Watermark }

// The row of pixels across the middle of the screen, or of the sheet.
fn middle_row(tab: BrowserTab, lower_by: F64 = 0) -> List<TestColor> {
  List.filled_by(18, k => color(tab, 150 + F64(k) * 20, 250 + lower_by))
}

fn is_blue(color: TestColor) -> Bool { color.b > color.r + 40 }

test "the mold goes under, and comes up full of pale and blue pulp" with test_tabs {
  set_time_limit(20m)
  tab = open()
  wait(700ms)
  draw(tab)
  expect middle_row(tab).all(seen => brightness(seen) < 100)

  wait(2s)
  draw(tab)
  vat = color(tab, 30, 250)
  expect brightness(vat) < 100 and vat.b > vat.r
  expect is_wood(color(tab, 320, 96))
  expect middle_row(tab).any(seen => brightness(seen) > 140) and middle_row(tab).any(is_blue)
}

test "a sheet glows against the window, in the colors that settled" with test_tabs {
  set_time_limit(20m)
  tab = open()
  wait(16s)
  draw(tab)
  on_mold = middle_row(tab)
  expect roughness(tab, 130, 350) > 8
  tab.click("Hold to the light")
  wait(2s)
  draw(tab)

  // The sheet is held a little lower than it lay.
  lit = middle_row(tab, lower_by: 20)
  expect lit.any(seen => brightness(seen) > 190 and seen.r > seen.b + 20)
  bluest = on_mold.find(on_mold.max_by(seen => seen.b - seen.r) else panic("no pixels")) else 0
  expect lit[bluest].b > lit[bluest].r

  // It has strands in it, and a ragged edge that a straight row of pixels goes in and out of.
  expect roughness(tab, 135, 370) > 12
  fringe = List.filled_by(35, k => brightness(color(tab, 150 + F64(k) * 10, 408)))
  expect fringe.any(level => level > 190) and fringe.any(level => level < 130)

  // The loft is dim and warm, where the vat was blue.
  loft = color(tab, 60, 250)
  expect brightness(loft) < 100 and loft.r > loft.b
}

// The most that the brightness changes from one pixel to the next, along a short row.
fn roughness(tab: BrowserTab, x: F64, y: F64) -> Int {
  levels = List.filled_by(41, k => brightness(color(tab, x + F64(k), y)))
  List.filled_by(40, k => (levels[k + 1] - levels[k]).abs()).max() else 0
}

test "single strands show in the vat and on the screen" with test_tabs {
  set_time_limit(20m)
  tab = open()

  // The mold has only just come up, so its strands are nearly all afloat.
  wait(1600ms)
  draw(tab)
  expect roughness(tab, 20, 250) > 8
  expect roughness(tab, 130, 340) > 20
}

test "the wire fish shows on the mold, and as a bright line in the sheet" with test_tabs {
  set_time_limit(20m)
  tab = open()
  wait(70ms)
  draw(tab)

  // The mold is still level, and this column crosses the fish's belly.
  expect List.filled_by(14, k => color(tab, 285, 290 + F64(k))).any(is_copper)
  wait(16s)
  tab.click("Hold to the light")
  wait(2s)
  draw(tab)
  expect brightness(color(tab, 285, 318)) > brightness(color(tab, 285, 326)) + 25
}

test "each tool works where the pointer is" with test_tabs {
  set_time_limit(20m)
  tab = open()
  wait(2s)
  tab.click("Pour madder")
  press_at(tab, 440, 150, 600ms)
  tab.click("Wire")
  point(tab, 200, 360)
  tab.pointer_down()
  wait(100ms)
  point(tab, 260, 360)
  wait(100ms)
  tab.pointer_up()
  draw(tab)
  poured = color(tab, 440, 150)
  expect poured.r > poured.g + 50 and poured.r > poured.b + 30
  expect List.filled_by(7, k => color(tab, 230, 357 + F64(k))).any(is_copper)

  // The low side of a tilted mold looks smaller, and the high side larger.
  expect not is_wood(color(tab, 170, 82)) and is_wood(color(tab, 470, 87))
  tab.click("Tilt")
  press_at(tab, 600, 250, 400ms)
  tab.pointer_down()
  draw(tab)
  expect is_wood(color(tab, 170, 82)) and not is_wood(color(tab, 470, 87))
}

test "a second finger neither drags the first one's wire nor ends it" with test_tabs {
  set_time_limit(20m)
  tab = open_bare("Wire")
  tab.finger_down(css("canvas"), 150, 150)
  wait(100ms)
  tab.finger_down(css("canvas"), 450, 350, finger: 2)
  wait(100ms)
  tab.finger_up(finger: 2)
  tab.finger_move(css("canvas"), 450, 150)
  wait(100ms)
  tab.finger_up()
  expect wired(tab, [(300, 150), (300, 250)]) == [true, false]
}

test "strokes that are quicker than the frames are laid whole, and aren't joined" with test_tabs {
  set_time_limit(20m)
  tab = open_bare("Wire")
  for y in [150.0, 350.0] {
    point(tab, 150, y)
    tab.pointer_down()
    wait(100ms)
    point(tab, 450, y)
    tab.pointer_up()
  }

  expect wired(tab, [(300, 150), (300, 350), (150, 250), (300, 250)]) == [true, true, false, false]
}

test "a press while the GPU is away lays no wire when it's back" with test_tabs {
  set_time_limit(20m)
  tab = open_bare("Wire")
  tab.lose_gpu(missing_for: 100ms)
  wait(500ms)
  press_at(tab, 300, 200, 100ms)
  wait(3s)
  expect choices(tab)[1] == "No wires"
  press_at(tab, 300, 200, 100ms)
  expect choices(tab)[1] == "Your own"
}

test "the words follow a sheet from the vat to the light" with test_tabs {
  set_time_limit(20m)
  tab = open()
  wait(500ms)
  expect status(tab) == "Dipping…" and tab.is_disabled("Hold to the light")
  expect tab.texts(css(".account li")) == ["0% floating", "0% settled", "0% spilled"]

  wait(1500ms)
  [floating, settled, spilled] = account(tab) else panic("three figures")
  expect status(tab) == "The water is draining."
  expect floating > settled > spilled and floating + settled + spilled == 100

  tab.key_down("ArrowLeft")
  wait(2s)
  tab.key_up("ArrowLeft")
  expect account(tab)[2] > spilled + 3

  wait(20s)
  expect status(tab) == "Drained. Hold it to the light, or dip again." and account(tab)[0] == 0
  tab.press("l")
  wait(100ms)
  expect status(tab).starts_with("Sheet 1: ") and status(tab).ends_with("% even")
  tab.click("Back to the vat")
  wait(100ms)
  expect status(tab) == bare
}

test "the pulp and the watermark can be changed" with test_tabs {
  set_time_limit(20m)
  tab = open()
  wait(70ms)
  tab.press("4")
  tab.type("Pulp", "Ember")
  tab.type("Watermark", "No wires")
  wait(70ms)
  draw(tab)
  expect not List.filled_by(20, k => color(tab, 285, 290 + F64(k))).any(is_copper)

  wait(3s)
  draw(tab)
  expect middle_row(tab).any(seen => seen.r > seen.b + 40) and not middle_row(tab).any(is_blue)

  expect tab.attribute("Wire", "aria-pressed") == "true"
  expect tab.is_visible("Draw with raised wire, and then dip, for a watermark.")
  press_at(tab, 300, 200, 1ms)
  wait(100ms)
  expect choices(tab) == ["Ember", "Your own"]
}

test "a browser with no GPU is told so" with test_tabs {
  expect test_tabs.open_tab("/").is_visible("This page needs WebGPU.")
}

test "a sheet and the wires that were drawn outlast a lost GPU" with test_tabs {
  set_time_limit(20m)
  tab = open_to_drain()
  tab.click("Wire")
  press_at(tab, 300, 200, 100ms)
  press(tab, "l")
  label = status(tab)
  expect label.starts_with("Sheet 1: ")
  tab.lose_gpu(missing_for: 100ms)
  wait(3s)
  expect (status(tab), choices(tab)) == (label, ["Indigo tide", "Your own"])
}

// Takes the GPU away for a while, and expects the work to go on from where it was.
fn interrupt(tab: BrowserTab) {
  (words, chosen, figures) = (status(tab), choices(tab), account(tab))
  tab.lose_gpu(missing_for: 5s)
  wait(3s)
  expect tab.is_visible("This page needs WebGPU.") and tab.count(css("button")) == 0

  expect becomes_true(5s, () => tab.count(css("button")) > 0)
  wait(150ms)
  draw(tab)
  expect not tab.is_visible("This page needs WebGPU.")
  expect (status(tab), choices(tab)) == (words, chosen)

  // Wet fiber has had those few frames in which to settle.
  slack = if words == "The water is draining." { 4 } else { 0 }
  for k, figure in account(tab) { expect (figure - figures[k]).abs() <= slack }
}

test "at every stage, the work and its picture outlast a lost GPU" with test_tabs {
  set_time_limit(20m)
  tab = open()
  wait(70ms)
  interrupt(tab)
  expect status(tab) == "Dipping…"

  wait(3s)
  tab.type("Pulp", "Ember")
  tab.type("Watermark", "Sun")
  wait(100ms)
  interrupt(tab)
  expect status(tab) == "The water is draining."
  expect is_wood(color(tab, 320, 96)) and middle_row(tab).any(is_blue)

  let_drain(tab)
  wait(200ms)
  draw(tab)
  on_mold = middle_row(tab)
  interrupt(tab)
  expect middle_row(tab) == on_mold

  press(tab, "l")
  wait(2s)
  interrupt(tab)
  lit = middle_row(tab, lower_by: 20)
  expect status(tab).starts_with("Sheet 1: ")
  expect lit.any(is_blue) and lit.any(seen => brightness(seen) > 190)

  press(tab, "l")
  interrupt(tab)
  tab.click("Dip")
  wait(3s)
  press(tab, "l")
  expect status(tab).starts_with("Sheet 2: ")
}

test "a hidden tab can lose its GPU and find another between two frames" with test_tabs {
  set_time_limit(20m)
  tab = open_to_drain()
  tab.hide()
  tab.lose_gpu(missing_for: 100ms)
  wait(5s)
  tab.show()
  wait(200ms)
  draw(tab)
  expect status(tab) == "The water is draining." and middle_row(tab).any(is_blue)
}

test "the apprentice goes on after a GPU that's lost only for a moment" with test_tabs {
  set_time_limit(20m)
  tab = open_to_watch()
  wait(3s)
  expect status(tab) == "The water is draining."
  tab.lose_gpu(missing_for: 100ms)
  wait(3s)
  draw(tab)
  expect status(tab) == "The water is draining." and is_watching(tab)
  expect List.filled_by(100, k => color(tab, 170 + F64(k) * 3, 242)).any(is_white)
}

test "an arrow that's let go while the GPU is away doesn't leave the screen tilted" with test_tabs {
  set_time_limit(20m)
  tab = open_to_drain()
  tab.key_down("left")
  expect slope(tab) == "left"
  tab.lose_gpu(missing_for: 5s)
  wait(3s)
  tab.key_up("left")
  wait(6s)
  expect slope(tab) == "level" and not is_watching(tab)
}

test "an earlier sheet hangs on the line, and can be taken down and brought closer" with test_tabs {
  set_time_limit(20m)
  tab = open()
  for pulp in ["Night sky", "Ember"] {
    tab.type("Pulp", pulp)
    tab.click("Dip")
    wait(8s)
    tab.click("Hold to the light")
    wait(2s)
  }

  draw(tab)
  (first_peg, third_peg) = (color(tab, 95, 100), color(tab, 240, 100))
  expect status(tab).starts_with("Sheet 2: ") and not middle_row(tab).any(is_blue)
  expect is_wood(color(tab, 321, 80)) and not is_wood(color(tab, 321, 60))
  expect first_peg.b > first_peg.r and first_peg.b > third_peg.b + 40

  press_at(tab, 115, 95, 100ms)
  wait(1s)
  draw(tab)
  expect status(tab).starts_with("Sheet 1: ") and middle_row(tab).any(is_blue)

  loft = color(tab, 40, 250)
  point(tab, 320, 270)
  tab.pointer_down()
  wait(1s)
  draw(tab)
  expect color(tab, 40, 250).b > loft.b + 40
}

test "spilled fiber clouds the vat on the low side" with test_tabs {
  set_time_limit(20m)
  tab = open()
  tab.type("Pulp", "Plain cotton")
  wait(1700ms)
  press_at(tab, 600, 250, 1500ms)
  draw(tab)
  expect brightness(color(tab, 570, 250)) > brightness(color(tab, 70, 250)) + 40
}

test "the apprentice works until the person takes over, and again when asked" with test_tabs {
  set_time_limit(20m)
  tab = open_to_watch()
  expect tab.is_visible("The apprentice is at work. Touch anything to take over.")

  // Their hand is a white ring, which goes from side to side along this row.
  wait(3s)
  draw(tab)
  expect List.filled_by(100, k => color(tab, 170 + F64(k) * 3, 242)).any(is_white)
  expect becomes_true(30s, () => status(tab).starts_with("Sheet 1: "))

  press_at(tab, 30, 250, 100ms)
  wait(12s)
  expect status(tab).starts_with("Sheet 1: ") and not is_watching(tab)

  tab.click("Watch")
  wait(5s)
  expect status(tab) == "The water is draining."
  expect choices(tab) == ["Ember", "Fern"]
}

test "a drop makes a ring, and on a drained sheet it leaves a bright tear" with test_tabs {
  set_time_limit(20m)
  tab = open()
  wait(17s)
  tab.click("Drip")
  press_at(tab, 160, 350, 70ms)
  wait(200ms)

  // A drop in the vat moves no fiber, so there's only its ring to see.
  press_at(tab, 50, 250, 1ms)
  draw(tab)
  expect List.filled_by(14, k => color(tab, 50 + F64(k), 250)).any(seen => seen.r > 140)

  wait(2s)
  tab.click("Hold to the light")
  wait(2s)
  draw(tab)
  expect color(tab, 160, 370).r > color(tab, 145, 370).r + 60
}

fn open_to_drain() -> BrowserTab {
  tab = open()
  wait(3s)
  expect status(tab) == "The water is draining."
  tab
}

// No step of a test can point into an open list. So this drops the list open with the mouse, sets
// the choice, and closes it.
fn pick_with_mouse(tab: BrowserTab, list: Str, choice: Str) {
  tab.click(list)
  tab.type(list, choice)
  press(tab, "escape")
}

fn slope_under(tab: BrowserTab, key: Str) -> Str {
  tab.key_down(key)
  seen = slope(tab)
  tab.key_up(key)
  seen
}

test "after a pulp is picked, D dips" with test_tabs {
  set_time_limit(20m)
  tab = open_to_drain()
  pick_with_mouse(tab, "Pulp", "Ember")
  press(tab, "d")
  expect status(tab) == "Dipping…" and choices(tab) == ["Ember", "Fish"]
}

test "after a pulp is picked, L lifts the sheet and goes back" with test_tabs {
  set_time_limit(20m)
  tab = open_to_drain()
  pick_with_mouse(tab, "Pulp", "Ember")
  press(tab, "l")
  expect status(tab).starts_with("Sheet 1: ")
  press(tab, "l")
  expect status(tab) == bare
}

test "after a watermark is picked, 4 takes up the wire" with test_tabs {
  set_time_limit(20m)
  tab = open_to_drain()
  pick_with_mouse(tab, "Watermark", "Fern")
  press(tab, "4")
  expect tab.attribute("Wire", "aria-pressed") == "true" and choices(tab) == ["Indigo tide", "Fern"]
}

test "after a watermark is picked, an arrow tilts the screen while it's held" with test_tabs {
  set_time_limit(20m)
  tab = open_to_drain()
  pick_with_mouse(tab, "Watermark", "Fern")
  tab.key_down("left")
  wait(2s)
  expect slope(tab) == "left"
  tab.key_up("left")
  expect slope(tab) == "level" and choices(tab) == ["Indigo tide", "Fern"]
}

test "in a list that Tab reached, the arrows choose and don't tilt" with test_tabs {
  set_time_limit(20m)
  tab = open_to_drain()
  tab_to(tab, "Pulp")
  tab.press("down")
  expect slope_under(tab, "down") == "level"
  expect choices(tab) == ["Meadow", "Fish"] and tab.is_focused("Pulp")
  tab.press("tab")
  expect tab.is_focused("Watermark")
}

test "in a list that Tab reached, D dips" with test_tabs {
  set_time_limit(20m)
  tab = open_to_drain()
  tab_to(tab, "Pulp")
  press(tab, "d")
  expect status(tab) == "Dipping…" and choices(tab) == ["Indigo tide", "Fish"]
}

test "Shift and 4 takes up the wire, though it types a dollar sign" with test_tabs {
  set_time_limit(20m)
  tab = open()
  press(tab, "shift+4")
  expect tab.attribute("Wire", "aria-pressed") == "true"
}

test "L that's held a little too long leaves the sheet at the light" with test_tabs {
  set_time_limit(20m)
  tab = open_to_drain()
  tab.key_down("l")
  wait(500ms)
  tab.key_repeat("l")
  tab.key_up("l")
  wait(100ms)
  expect status(tab).starts_with("Sheet 1: ")
}

const lists: List<Text> = ["Pulp", "Watermark"]

// The ways to leave the focus on a closed list.
table Way              | is_by_pointer: Bool {
  mouse                | true
  tab                  | false
  finger               | true
  space_and_then_enter | false
  same_choice_again    | true
  space_and_then_tab   | false
  space_and_then_mouse | true
  only_a_change        | true
  space_and_a_change   | true
}

// Each way ends on the list's second or third choice, so an arrow could change it in either
// direction.
fn use_list(tab: BrowserTab, list: Str, way: Way) {
  other = titles(list)[if choices(tab).has(titles(list)[1]) { 2 } else { 1 }]
  if way is :mouse | :finger | :same_choice_again { tab.click("Tilt") } else { tab_to(tab, list) }
  match way {
    :mouse => pick_with_mouse(tab, list, other)
    :tab => {}
    :finger => {
      tab.tap(list)
      tab.type(list, other)
      tab.press("escape")
    }
    :space_and_then_enter => for key in ["space", "down", "enter", "space", "up", "enter"] {
      press(tab, key)
    }
    :same_choice_again => {
      tab.click(list)
      tab.press("enter")
    }
    :space_and_then_tab => for key in ["space", "down", "tab", "space", "up", "tab"] {
      press(tab, key)
    }

    // A press on an open list's choice reaches the page as a click, with no key let go after it.
    :space_and_then_mouse => {
      tab.press("space")
      tab.key_down("enter")
    }

    // Another browser may tell the page of nothing but the new choice.
    :only_a_change => tab.type(list, other)
    :space_and_a_change => {
      tab.press("space")
      tab.type(list, other)
      tab.key_down("escape")
    }
  }

  wait(100ms)
  expect tab.count(css("select:open")) == 0
}

fn titles(list: Str) -> List<Text> {
  if list == "Pulp" {
    Pulp.all.map(pulp => pulp.title)
  } else {
    Watermark.all.map(mark => mark.title)
  }
}

// Presses every key that a tip names, and expects each to do its job and leave the lists alone.
fn try_shortcuts(tab: BrowserTab, modifier: Str) {
  before = choices(tab)
  for k, tool in reverse Tool.all {
    tab.press("{modifier}{k + 1}")
    expect tab.attribute(tool.title, "aria-pressed") == "true"
  }

  press(tab, "{modifier}d")
  expect status(tab) == "Dipping…" and choices(tab) == before
  wait(1700ms)
  press(tab, "{modifier}l")
  expect status(tab).starts_with("Sheet ") and choices(tab) == before
}

test "the tips' keys work wherever Tab stops but the box, and change no list" with test_tabs {
  set_time_limit(20m)
  tab = open_to_drain()
  var stops = Set<Text>()
  for _ in 1..tab.count(css("footer :is(button, select)")) {
    tab.press("tab")

    // The box keeps its keys, as initials_box.tests expects.
    if tab.is_focused("Initials") { tab.press("tab") }
    _ = stops.add(tab.name_of(css(":focus")))
    try_shortcuts(tab, "")
  }

  expect stops.has("Pulp") and stops.has("Watermark") and stops.has("Watch")
  for target in ["Keep", "Save picture", "Folio"] {
    tab.focus(target)
    try_shortcuts(tab, "")
  }
}

test "however a list was used, a key works the screen or the list, and never both" with test_tabs {
  set_time_limit(20m)
  list = each("Pulp", "Watermark")
  tab = open_to_drain()
  for turn, way in Way.all {
    use_list(tab, list, way)
    before = choices(tab)
    (arrow, opposite) =
      [("down", "up"), ("left", "right"), ("up", "down"), ("right", "left")][turn / 2 % 4]

    seen = slope_under(tab, arrow)
    has_changed = choices(tab) != before
    expect (way, seen, has_changed)
      == (way, if way.is_by_pointer { arrow } else { "level" }, not way.is_by_pointer)

    // Let go of any key that's still down.
    if way is :space_and_then_mouse { tab.key_up("enter") }
    if way is :space_and_a_change { tab.key_up("escape") }
    press(tab, opposite)
    expect choices(tab) == before

    // A capital D would find "Dusk" too.
    try_shortcuts(tab, if turn % 2 == 0 { "" } else { "shift+" })
    press(tab, "l")
  }
}

// The focus is on a list, which would take a repeat that the page let through.
test "a shortcut that's held does its job once, and changes no list" with test_tabs {
  set_time_limit(20m)
  tab = open_to_drain()
  tab_to(tab, "Pulp")
  for key in Tool.all.map(tool => "{Int(tool) + 1}") + ["d", "l", "l"] {
    tab.key_down(key)

    // A dip has to be over before there can be another.
    wait(if key == "d" { 2s } else { 100ms })
    before = (key, status(tab), choices(tab), chosen_tool(tab))
    tab.key_repeat(key)
    wait(100ms)
    expect (key, status(tab), choices(tab), chosen_tool(tab)) == before
    tab.key_up(key)
  }
}

test "every pulp and every watermark can be chosen with the keyboard alone" with test_tabs {
  set_time_limit(20m)
  tab = open_to_watch()
  for place, list in lists {
    tab_to(tab, list)
    for title in titles(list) {
      expect choices(tab)[place] == title and tab.is_focused(list)
      press(tab, "down")
    }

    // A key that's held goes on through the list.
    tab.key_down("up")
    tab.key_repeat("up")
    tab.key_up("up")
    wait(100ms)
  }

  tab.press("tab")
  expect tab.is_focused("Initials")
  tab.press("tab")
  expect tab.is_focused("Dip") and choices(tab) == ["Plain cotton", "Moon"]
}

test "an open list keeps its keys until it closes" with test_tabs {
  set_time_limit(20m)
  tab = open_to_drain()
  tab.click("Pulp")
  for key in ["d", "up", "4", "l"] { press(tab, key) }
  expect slope_under(tab, "up") == "level"
  expect status(tab) == "The water is draining." and tab.attribute("Tilt", "aria-pressed") == "true"
  press(tab, "enter")
  press(tab, "d")
  expect status(tab) == "Dipping…" and choices(tab) == ["Meadow", "Fish"]
}

test "keys with Ctrl, Alt or Command stay the browser's" with test_tabs {
  set_time_limit(20m)
  tab = open_to_drain()
  pick_with_mouse(tab, "Pulp", "Ember")
  press(tab, "alt+down")
  expect tab.count(css("select:open")) == 1
  press(tab, "escape")

  // Any key that the page took would take over from the apprentice.
  tab.click("Watch")
  for modifier in ["ctrl", "alt", "meta"] {
    for key in ["up", "down", "right", "d", "l", "4"] {
      tab.press("{modifier}+{key}")
      expect (modifier, key, is_watching(tab)) == (modifier, key, true)
    }
  }

  tab.press("up")
  expect not is_watching(tab)
}

test "an arrow that's let go in an open list doesn't leave the screen tilted" with test_tabs {
  set_time_limit(20m)
  tab = open_to_drain()
  for opener in ["mouse", "space", "enter", "f4", "alt+down"] {
    tab.key_down("left")
    if opener == "mouse" { tab.click("Pulp") } else { tab.press(opener) }
    expect tab.count(css("select:open")) == 1
    tab.key_up("left")
    tab.press("escape")
    expect (opener, slope(tab)) == (opener, "level")
  }
}

test "left alone, the apprentice makes the same six sheets" with test_tabs {
  set_time_limit(20m)
  tab = open_to_watch(width: 960, height: 680)
  for k, (weight, evenness) in [(71, 72), (70, 70), (76, 80), (75, 77), (71, 65), (70, 74)] {
    expect becomes_true(60s, () => status(tab).starts_with("Sheet {k + 1}: "))
    expect (status(tab), account(tab)[2]) == ("Sheet {k + 1}: {weight} g/m², {evenness}% even", 2)
  }
}

test "a right click leaves the apprentice at work, and Save picture takes over" with test_tabs {
  set_time_limit(20m)
  tab = open_to_watch(width: 960, height: 680)
  wait(3s)
  tab.right_click(css("canvas"))
  wait(100ms)
  expect is_watching(tab)
  expect becomes_true(30s, () => status(tab).starts_with("Sheet 1: "))
  tab.click("Save picture")
  wait(15s)
  expect status(tab) == "Sheet 1: 71 g/m², 72% even"
  expect hint(tab) == "Press the sheet to look closer."
}
