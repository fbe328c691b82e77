// These open the page, and use its lists with the mouse, a finger and the keys.
import test_tabs { BrowserTab, css, wait }
import ./helpers {
  bare, choices, is_watching, open, open_to_drain, open_to_watch, press, slope, status, tab_to,
  try_shortcuts,
}
import ./pulp { Pulp }
import ./watermarks { Watermark }

test "choosing the pulp that's already shown takes over, and the sheet is left to me"
    with test_tabs {
  set_time_limit(20m)
  tab = open_to_watch(width: 960, height: 680)
  wait(1s)
  tab.click("Pulp")
  tab.press("enter")
  expect not is_watching(tab)
  wait(35s)
  expect status(tab) == "Drained. Hold it to the light, or dip again."
  expect choices(tab) == ["Indigo tide", "Fish"]
}

test "tabbing to a list doesn't take over, and Space and then Escape does" with test_tabs {
  set_time_limit(20m)
  tab = open_to_watch(width: 960, height: 680)
  tab_to(tab, "Watermark")
  expect is_watching(tab)
  for key in ["space", "escape"] { tab.press(key) }
  expect not is_watching(tab)
}

// The browser decides what opens a list, so this asks it.
test "whatever is done to a list takes over if it opens it, and otherwise doesn't" with test_tabs {
  set_time_limit(20m)
  tab = open_to_watch()
  keys = ["", "shift+", "ctrl+", "alt+", "meta+"].flat_map(
    modifier => ["space", "enter", "f4", "escape"].map(key => "{modifier}{key}")
  )

  var openers = Set<Text>()
  for list in ["Pulp", "Watermark"] {
    for way in ["click", "tap", "right click", "hover", "alt+up", "alt+down", "ctrl+up"] + keys {
      match way {
        "click" => tab.click(list)
        "tap" => tab.tap(list)
        "right click" => tab.right_click(list)
        "hover" => tab.hover(list)
        else => tab.press_in(list, way)
      }

      is_open = tab.count(css("select:open")) == 1
      expect (list, way, is_watching(tab)) == (list, way, not is_open)
      if is_open {
        _ = openers.add(way)
        tab.press("escape")
        tab.press_in("Watch", "enter")
      }
    }
  }

  expect ["click", "tap", "space", "enter", "f4", "alt+down"].all(way => openers.has(way))
}

// The list is at its first choice, so Up changes nothing here.
test "Up takes over in a list that Tab reached, since on a Mac it opens the list" with test_tabs {
  set_time_limit(20m)
  tab = open_to_watch()
  tab_to(tab, "Pulp")
  tab.press("up")
  expect not is_watching(tab) and choices(tab) == ["Indigo tide", "Fish"]
}

// No step of a test can point into an open list. So this drops the list open with the mouse, sets
// the choice, and closes it.
fn pick_with_mouse(tab: BrowserTab, list: Str, choice: Str) {
  tab.click(list)
  tab.type(list, choice)
  press(tab, "escape")
}

fn slope_under(tab: BrowserTab, key: Str) -> Str {
  tab.key_down(key)
  seen = slope(tab)
  tab.key_up(key)
  seen
}

const lists: List<Text> = ["Pulp", "Watermark"]

// The ways to leave the focus on a closed list.
table Way              | is_by_pointer: Bool {
  mouse                | true
  tab                  | false
  finger               | true
  space_and_then_enter | false
  same_choice_again    | true
  space_and_then_tab   | false
  space_and_then_mouse | true
  only_a_change        | true
  space_and_a_change   | true
}

// Each way ends on the list's second or third choice, so an arrow could change it in either
// direction.
fn use_list(tab: BrowserTab, list: Str, way: Way) {
  other = titles(list)[if choices(tab).has(titles(list)[1]) { 2 } else { 1 }]
  if way is :mouse | :finger | :same_choice_again { tab.click("Tilt") } else { tab_to(tab, list) }
  match way {
    :mouse => pick_with_mouse(tab, list, other)
    :tab => {}
    :finger => {
      tab.tap(list)
      tab.type(list, other)
      tab.press("escape")
    }
    :space_and_then_enter => for key in ["space", "down", "enter", "space", "up", "enter"] {
      press(tab, key)
    }
    :same_choice_again => {
      tab.click(list)
      tab.press("enter")
    }
    :space_and_then_tab => for key in ["space", "down", "tab", "space", "up", "tab"] {
      press(tab, key)
    }

    // A press on an open list's choice reaches the page as a click, with no key let go after it.
    :space_and_then_mouse => {
      tab.press("space")
      tab.key_down("enter")
    }

    // Another browser may tell the page of nothing but the new choice.
    :only_a_change => tab.type(list, other)
    :space_and_a_change => {
      tab.press("space")
      tab.type(list, other)
      tab.key_down("escape")
    }
  }

  wait(100ms)
  expect tab.count(css("select:open")) == 0
  if way is :mouse | :finger { expect choices(tab).has(other) }
}

fn titles(list: Str) -> List<Text> {
  if list == "Pulp" {
    Pulp.all.map(pulp => pulp.title)
  } else {
    Watermark.all.map(mark => mark.title)
  }
}

test "however a list was used, a key works the screen or the list, and never both" with test_tabs {
  set_time_limit(20m)
  list = each("Pulp", "Watermark")
  tab = open_to_drain()
  for turn, way in Way.all {
    use_list(tab, list, way)
    before = choices(tab)
    (arrow, opposite) =
      [("down", "up"), ("left", "right"), ("up", "down"), ("right", "left")][turn / 2 % 4]

    seen = slope_under(tab, arrow)
    has_changed = choices(tab) != before
    expect (way, seen, has_changed)
      == (way, if way.is_by_pointer { arrow } else { "level" }, not way.is_by_pointer)

    // Let go of any key that's still down.
    if way is :space_and_then_mouse { tab.key_up("enter") }
    if way is :space_and_a_change { tab.key_up("escape") }
    press(tab, opposite)
    expect choices(tab) == before

    // A capital D would find "Dusk" too.
    try_shortcuts(tab, if turn % 2 == 0 { "" } else { "shift+" })
    press(tab, "l")
    expect status(tab) == bare
  }
}

test "every pulp and every watermark can be chosen with the keyboard alone" with test_tabs {
  set_time_limit(20m)
  tab = open_to_watch()
  for place, list in lists {
    tab_to(tab, list)
    for title in titles(list) {
      expect choices(tab)[place] == title and tab.is_focused(list)
      press(tab, "down")
    }

    // A key that's held goes on through the list.
    tab.key_down("up")
    tab.key_repeat("up")
    tab.key_up("up")
    wait(100ms)
  }

  tab.press("tab")
  expect tab.is_focused("Initials")
  tab.press("tab")
  expect tab.is_focused("Dip") and choices(tab) == ["Plain cotton", "Moon"]
}

test "an open list keeps its keys until it closes" with test_tabs {
  set_time_limit(20m)
  tab = open_to_drain()
  tab.click("Pulp")
  for key in ["d", "up", "4", "l"] { press(tab, key) }
  expect slope_under(tab, "up") == "level"
  expect status(tab) == "The water is draining." and tab.attribute("Tilt", "aria-pressed") == "true"
  press(tab, "enter")
  press(tab, "d")
  expect status(tab) == "Dipping…" and choices(tab) == ["Meadow", "Fish"]
}

test "keys with Ctrl, Alt or Command stay the browser's" with test_tabs {
  set_time_limit(20m)
  tab = open_to_drain()
  pick_with_mouse(tab, "Pulp", "Ember")
  press(tab, "alt+down")
  expect tab.count(css("select:open")) == 1
  press(tab, "escape")

  // Any key that the page took would take over from the apprentice.
  tab.click("Watch")
  for modifier in ["ctrl", "alt", "meta"] {
    for key in ["up", "down", "right", "d", "l", "4"] {
      tab.press("{modifier}+{key}")
      expect (modifier, key, is_watching(tab)) == (modifier, key, true)
    }
  }

  tab.press("up")
  expect not is_watching(tab)
}

test "an arrow that's let go in an open list doesn't leave the screen tilted" with test_tabs {
  set_time_limit(20m)
  tab = open_to_drain()
  for opener in ["mouse", "space", "enter", "f4", "alt+down"] {
    tab.key_down("left")
    if opener == "mouse" { tab.click("Pulp") } else { tab.press(opener) }
    expect tab.count(css("select:open")) == 1
    tab.key_up("left")
    tab.press("escape")
    expect (opener, slope(tab)) == (opener, "level")
  }
}

test "a list that's asked for while Down is tilting opens when that's let go" with test_tabs {
  set_time_limit(20m)
  tab = open()
  wait(3s)
  for opener in ["mouse", "space"] {
    tab.focus("Dip")
    tab.key_down("down")
    if opener == "mouse" { tab.click("Pulp") } else { tab.press_in("Pulp", opener) }
    expect (opener, slope(tab), tab.count(css("select:open"))) == (opener, "down", 0)

    // The browser opens a list only within five real seconds of a key, and drawing can take longer.
    tab.key_repeat("down")
    tab.key_up("down")
    expect (opener, slope(tab), tab.count(css("select:open"))) == (opener, "level", 1)
    press(tab, "escape")
  }

  expect choices(tab) == ["Indigo tide", "Fish"]
}
