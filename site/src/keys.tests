// These open the page, and press and hold keys. lists.tests has more on the keys in a list, and
// lost_gpu.tests has the keys without a GPU.
import test_tabs { BrowserTab, css, wait }
import ./helpers {
  account, choices, choose, chosen_tool, let_drain, open, open_folio, open_to_drain, press, slope,
  status, store_sheets, tab_to, try_shortcuts,
}

test "the tips' keys work wherever Tab stops but the box, and change no list" with test_tabs {
  set_time_limit(20m)
  tab = open_to_drain()
  var stops = Set<Text>()
  for _ in 1..tab.count(css("footer :is(button, select)")) {
    tab.press("tab")

    // The box keeps its keys, as initials_box.tests expects.
    if tab.is_focused("Initials") { tab.press("tab") }
    _ = stops.add(tab.name_of(css(":focus")))
    try_shortcuts(tab, "")
  }

  expect stops.has("Pulp") and stops.has("Watermark") and stops.has("Watch")
  for target in ["Keep", "Save picture", "Folio"] {
    tab.focus(target)
    try_shortcuts(tab, "")
  }

  // With Shift, a digit's key types some other sign.
  try_shortcuts(tab, "shift+")
}

// A list would take a repeat that the page let through.
test "a shortcut that's held does its job once, and changes no list" with test_tabs {
  set_time_limit(20m)
  tab = open_to_drain()
  for target in ["Pulp", "Watch"] {
    tab_to(tab, target)
    for turn, key in Tool.all.map(tool => "{Int(tool) + 1}") + ["d", "l", "l"] {
      tab.key_down(key)

      // A dip has to be over before there can be another.
      wait(if key == "d" { 2s } else { 100ms })
      before = (key, status(tab), choices(tab), chosen_tool(tab))
      tab.key_repeat(key)
      wait(100ms)
      expect (key, status(tab), choices(tab), chosen_tool(tab)) == before
      tab.key_up(key)
      expect status(tab).starts_with("Sheet ") == (turn == Tool.all.size + 1)
    }
  }
}

test "D in the middle of a dip doesn't start it over" with test_tabs {
  set_time_limit(20m)
  tab = open(width: 960, height: 680)
  wait(1s)
  expect status(tab) == "Dipping…"
  tab.press("d")
  wait(1s)
  expect status(tab) == "The water is draining."
  let_drain(tab)
  press(tab, "l")
  expect status(tab) == "Sheet 1: 71 g/m², 55% even"
}

test "the left and the right arrow cancel out" with test_tabs {
  set_time_limit(20m)
  tab = open(width: 960, height: 680)
  wait(2s)
  for key in ["left", "right"] { tab.key_down(key) }
  let_drain(tab)
  for key in ["left", "right"] { tab.key_up(key) }
  press(tab, "l")
  expect (status(tab), account(tab)[2]) == ("Sheet 1: 71 g/m², 55% even", 2)
}

fn repeat_twice(tab: BrowserTab, key: Str) {
  for _ in 0..2 {
    tab.key_repeat(key)
    wait(100ms)
  }
}

test "a held arrow either tilts or changes a list, until it's let go" with test_tabs {
  set_time_limit(20m)
  tab = open()
  wait(3s)
  tab.key_down("right")
  tab_to(tab, "Watermark")
  repeat_twice(tab, "right")
  expect (choices(tab), slope(tab)) == (["Indigo tide", "Fish"], "right")
  tab.key_up("right")
  expect slope(tab) == "level"

  tab.key_down("right")
  expect slope(tab) == "level" and choices(tab) == ["Indigo tide", "Fern"]
  tab_to(tab, "Dip")
  repeat_twice(tab, "right")
  expect slope(tab) == "level"
  tab.key_up("right")
  tab.key_down("right")
  expect slope(tab) == "right"
}

// Where the focus can be, and what a press of Down does there.
table Place   | job: Str {
  button      | "tilt"
  moused_list | "tilt"
  pulp        | "Pulp"
  watermark   | "Watermark"
  box         | "caret"
  open_list   | "Pulp"
}

fn go_to(tab: BrowserTab, place: Place) {
  tab.focus("Watch")
  match place {
    :button => {}
    :moused_list => {
      tab.click("Pulp")
      tab.press("escape")
    }
    :pulp | :watermark => tab.focus(place.job)
    :box => tab.focus("Initials")
    :open_list => tab.click("Pulp")
  }
}

// An open list shows the page its choice only once it's closed.
fn close_list(tab: BrowserTab) {
  if tab.count(css("select:open")) == 1 { tab.press("escape") }
  wait(100ms)
}

test "wherever an arrow goes down, it does no other job wherever it repeats" with test_tabs {
  set_time_limit(20m)
  tab = open()
  wait(3s)
  for from in Place.all {
    for to in Place.all {
      // The page can't keep a key from an open list. It only keeps the list shut for one that
      // tilts.
      if from.job == to.job or (to is :open_list and from.job != "tilt") { continue }
      tab.type("Pulp", "Indigo tide")
      tab.type("Watermark", "Fish")
      go_to(tab, from)
      tab.key_down("down")
      close_list(tab)
      chosen = choices(tab)
      expect (from, chosen[0] == "Ember", chosen[1] == "Fern")
        == (from, from.job == "Pulp", from.job == "Watermark")

      go_to(tab, to)
      repeat_twice(tab, "down")
      if to.job == "tilt" { expect (from, to, slope(tab)) == (from, to, "level") }
      tab.key_up("down")
      close_list(tab)
      expect (from, to, choices(tab)) == (from, to, chosen)
    }
  }
}

test "a held letter either works the screen or is typed, and repeats while the focus stays"
    with test_tabs {
  set_time_limit(20m)
  tab = open()
  wait(3s)
  tab.key_down("d")
  tab.click("Initials")
  repeat_twice(tab, "d")
  tab.key_up("d")
  expect (status(tab), tab.value("Initials")) == ("Dipping…", "")

  // E would find "Ember".
  tab.key_down("e")
  tab.key_repeat("e")
  tab.focus("Pulp")
  repeat_twice(tab, "e")
  tab.key_up("e")
  expect (tab.value("Initials"), choices(tab)[0]) == ("EE", "Indigo tide")
}

test "a held Tab goes on from one control to the next" with test_tabs {
  set_time_limit(20m)
  tab = open()
  tab.key_down("tab")
  repeat_twice(tab, "tab")
  expect tab.is_focused("Wire")
}

test "an arrow that has changed a list doesn't tilt after the mouse is used on that list"
    with test_tabs {
  set_time_limit(20m)
  tab = open()
  wait(3s)
  tab.focus("Pulp")
  tab.key_down("right")
  tab.right_click("Pulp")
  repeat_twice(tab, "right")
  expect (choices(tab)[0], slope(tab)) == ("Ember", "level")
}

// The work stands still in mid-dip, so a tilt that was left behind would spoil the sheet.
test "an arrow that's held into Discard's question stops tilting the screen" with test_tabs {
  set_time_limit(20m)
  tab = open()
  store_sheets(tab, 1)
  expect open_folio(tab).size == 1
  choose(tab, 1)
  tab.key_down("left")
  tab.click("Discard")
  tab.click("No")
  press(tab, "l")
  let_drain(tab)
  press(tab, "l")
  expect status(tab) == "Sheet 1: 71 g/m², 55% even"
}

test "an arrow that's held while I go to another window stops tilting the screen" with test_tabs {
  set_time_limit(20m)
  tab = open()
  wait(2s)
  tab.key_down("left")
  tab.hide()
  wait(100ms)
  tab.show()
  wait(2s)
  expect account(tab)[2] == 2
}
