// These open the page, and check when a press works the screen and when it doesn't.
import test_tabs { BrowserTab, becomes_true, css, wait }
import ./helpers {
  bare, choices, color, draw, let_drain, open, open_at_light, open_bare, open_to_watch, pick, point,
  press_at, reload, slope, status, stroke, wired,
}

test "a second finger neither drags the first one's wire nor ends it" with test_tabs {
  set_time_limit(20m)
  tab = open_bare("Wire")
  tab.finger_down(css("canvas"), 150, 150)
  wait(100ms)
  tab.finger_down(css("canvas"), 450, 350, finger: 2)
  wait(100ms)
  tab.finger_up(finger: 2)
  tab.finger_move(css("canvas"), 450, 150)
  wait(100ms)
  tab.finger_up()
  expect wired(tab, [(300, 150), (300, 250)]) == [true, false]
}

test "strokes that are quicker than the frames are laid whole, and aren't joined" with test_tabs {
  set_time_limit(20m)
  tab = open_bare("Wire")
  for y in [150.0, 350.0] {
    point(tab, 150, y)
    tab.pointer_down()
    wait(100ms)
    point(tab, 450, y)
    tab.pointer_up()
  }

  expect wired(tab, [(300, 150), (300, 350), (150, 250), (300, 250)]) == [true, true, false, false]
}

// The first sheet has been at the light for two seconds, and the screen has no wires.
fn open_to_come_back_with(title: Str) -> BrowserTab {
  tab = open_at_light(width: 960, height: 680)
  pick(tab, "No wires")
  tab.click(title)
  wait(2s)
  tab
}

test "a stroke does nothing while the screen slides into view, and works once it's at rest"
    with test_tabs {
  set_time_limit(20m)
  title = each("Wire", "Pour madder")
  tab = open_to_come_back_with(title)
  tab.click("Back to the vat")
  wait(300ms)
  stroke(tab, (400, 400), (560, 400))
  wait(2s)
  expect (status(tab), choices(tab)[1]) == (bare, "No wires")

  stroke(tab, (400, 400), (560, 400))
  if title == "Wire" {
    expect wired(tab, [(480, 400)]) == [true] and choices(tab)[1] == "Your own"
  } else {
    expect status(tab) == "The water is draining."
  }
}

test "a press that's held through the slide begins where the pointer is by then" with test_tabs {
  set_time_limit(20m)
  tab = open_to_come_back_with("Wire")
  tab.click("Back to the vat")
  point(tab, 400, 200)
  tab.pointer_down()
  wait(400ms)
  point(tab, 400, 400)
  wait(1600ms)
  point(tab, 560, 400)
  tab.pointer_up()
  along: List<(F64, F64)> = [(400, 400), (480, 400), (559, 400)]
  above: List<(F64, F64)> = [(400, 200), (400, 300), (400, 390)]
  expect wired(tab, along + above) == [true, true, true, false, false, false]
}

test "a press that takes over from the apprentice lays no wire from their hand" with test_tabs {
  set_time_limit(20m)
  tab = open_to_watch()
  tab.click("Wire")
  tab.click("Watch")

  // They're shaking the screen, with their hand near its middle row.
  wait(6s)
  press_at(tab, 130, 380, 70ms)
  wait(1s)
  tab.press("l")
  wait(100ms)
  tab.press("l")
  expect not wired(tab, List.filled_by(50, k => (120 + F64(k) * 2, 350.0))).has(true)
  expect choices(tab)[1] == "Fish"
}

test "a press that's held while the window changes size lays wire only under it" with test_tabs {
  set_time_limit(20m)
  tab = open_bare("Wire")
  point(tab, 450, 200)
  tab.pointer_down()
  wait(100ms)
  tab.resize(900, 500)
  wait(300ms)
  tab.pointer_up()

  // The screen has moved 130 pixels to the right, and taken the first dot with it.
  expect wired(tab, [(450, 200), (515, 200), (580, 200), (605, 200)]) == [true, false, true, false]
}

fn is_red_at(tab: BrowserTab, x: F64, y: F64) -> Bool {
  seen = color(tab, x, y)
  seen.r > seen.g + 50
}

test "a jug stops pouring when the context menu opens, and pours at the next press" with test_tabs {
  set_time_limit(20m)
  tab = open_bare("Pour madder", width: 960, height: 680)
  point(tab, 280, 340)
  tab.pointer_down()
  wait(1s)
  tab.fire_event(css("canvas"), "contextmenu")
  point(tab, 680, 340)
  let_drain(tab, within: 10s)
  draw(tab)
  expect is_red_at(tab, 280, 340) and not is_red_at(tab, 680, 340)

  tab.pointer_up()
  press_at(tab, 680, 340, 1s)
  draw(tab)
  expect is_red_at(tab, 680, 340)
}

type Opening = right_click | menu_key | over_a_button | with_nothing_focused

// The menu takes the keys too, so an arrow that's let go in it is never heard either. A finger
// holds the tool here, since a test can't press both of a mouse's buttons.
test "however the context menu opens, nothing stays held" with test_tabs {
  set_time_limit(20m)
  tab = open_bare("Wire")
  for opening in Opening.all {
    // This is on the water, so there's no wire unless the press lasts until it's over the screen.
    tab.finger_down(css("canvas"), 30, 250)
    tab.key_down("left")
    wait(200ms)
    match opening {
      :right_click => tab.right_click(css("canvas"))
      :menu_key => tab.press("ContextMenu")
      :over_a_button => tab.fire_event("Dip", "contextmenu")
      :with_nothing_focused => tab.fire_event(css("body"), "contextmenu")
    }

    tab.finger_move(css("canvas"), 300, 250)
    expect (opening, slope(tab), choices(tab)[1]) == (opening, "level", "No wires")
    tab.finger_up()
    tab.key_up("left")
  }
}

fn stored_drawing(tab: BrowserTab) -> Text? { tab.stored(:local, "drawing") }

// Your own is one line, the fern is on the screen, and the apprentice has worked for a second.
fn open_with_line_set_aside() -> BrowserTab {
  tab = open(width: 960, height: 680)
  wait(2s)
  tab.type("Watermark", "No wires")
  tab.click("Wire")
  stroke(tab, (400, 400), (560, 400))
  tab.type("Watermark", "Fern")
  tab.click("Watch")
  wait(1s)
  tab
}

test "a stroke that takes over leaves my drawing as it was, and the next one draws" with test_tabs {
  set_time_limit(20m)
  tab = open_with_line_set_aside()
  line = stored_drawing(tab)
  stroke(tab, (300, 250), (400, 250))
  wait(100ms)
  expect tab.attribute("Wire", "aria-pressed") == "true" and choices(tab)[1] == "Fern"
  expect line is not none and stored_drawing(tab) == line

  is_reloaded = each(true, false)
  if is_reloaded {
    reload(tab)
    wait(2s)
    tab.type("Watermark", "Your own")
  } else {
    stroke(tab, (300, 250), (400, 250))
  }

  // With the sheet lifted, no fiber hides the line, the stroke or the fern.
  for _ in 0..2 { helpers.press(tab, "l") }
  expect wired(tab, [(540, 400), (310, 250), (480, 308)])
    == [is_reloaded, not is_reloaded, not is_reloaded]
  expect choices(tab)[1] == "Your own"
}

// A `held` press began before Watch was pressed, and is still down when they take over.
table Takeover         | is_held: Bool {
  the_press            | false
  the_press_and_then_4 | false
  second_finger        | true
  arrow                | true
  key_4                | true
  watch                | true
  list                 | true
  initials             | true
}

test "however I take over, only a press that begins afterward changes my drawing" with test_tabs {
  set_time_limit(20m)
  tab = open()
  wait(2s)
  for way in Takeover.all {
    tab.press(if way is :the_press_and_then_4 | :key_4 { "1" } else { "4" })
    before = stored_drawing(tab)

    // This is on the water, where there's no wire to be laid.
    if way.is_held { tab.finger_down(css("canvas"), 30, 250) }
    tab.press_in("Watch", "enter")
    wait(100ms)
    match way {
      :the_press | :the_press_and_then_4 => tab.finger_down(css("canvas"), 200, 250)
      :second_finger => {
        tab.finger_down(css("canvas"), 200, 300, finger: 2)
        tab.finger_up(finger: 2)
      }
      :arrow => tab.press("left")
      :key_4 => tab.press("4")
      :watch => tab.press("enter")
      :list => tab.type("Pulp", "Ember")
      :initials => tab.type("Initials", "a")
    }

    if way is :the_press_and_then_4 { tab.press("4") }
    wait(200ms)
    tab.finger_move(css("canvas"), 300, 250)
    wait(300ms)
    tab.finger_up()
    expect (way, tab.attribute("Wire", "aria-pressed"), stored_drawing(tab) == before)
      == (way, "true", true)

    press_at(tab, 300, 200, 100ms)
    expect (way, stored_drawing(tab) == before) == (way, false)
  }
}

test "a press that takes over pours at once, and looks closer even with Wire" with test_tabs {
  set_time_limit(20m)
  tab = open()
  wait(2s)
  for step in ["Pour madder", "Watch"] { tab.click(step) }
  wait(100ms)
  press_at(tab, 440, 150, 600ms)
  draw(tab)
  expect is_red_at(tab, 440, 150)

  for step in ["Wire", "Watch"] { tab.click(step) }
  expect becomes_true(30s, () => status(tab).starts_with("Sheet 1: "))
  wait(2s)
  draw(tab)
  loft = color(tab, 40, 250)
  point(tab, 320, 270)
  tab.pointer_down()
  wait(1s)
  draw(tab)
  expect color(tab, 40, 250).b > loft.b + 40
}
