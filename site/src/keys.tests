// These open the page, and hold keys down.
import test_tabs { BrowserTab, css, wait }
import ./helpers { choices, open, slope, status, tab_to }

fn repeat_twice(tab: BrowserTab, key: Str) {
  for _ in 0..2 {
    tab.key_repeat(key)
    wait(100ms)
  }
}

test "a held arrow either tilts or changes a list, until it's let go" with test_tabs {
  set_time_limit(20m)
  tab = open()
  wait(3s)
  tab.key_down("right")
  tab_to(tab, "Watermark")
  repeat_twice(tab, "right")
  expect (choices(tab), slope(tab)) == (["Indigo tide", "Fish"], "right")
  tab.key_up("right")
  expect slope(tab) == "level"

  tab.key_down("right")
  expect slope(tab) == "level" and choices(tab) == ["Indigo tide", "Fern"]
  tab_to(tab, "Dip")
  repeat_twice(tab, "right")
  expect slope(tab) == "level"
  tab.key_up("right")
  tab.key_down("right")
  expect slope(tab) == "right"
}

// Where the focus can be, and what a press of Down does there.
table Place   | job: Str {
  button      | "tilt"
  moused_list | "tilt"
  pulp        | "Pulp"
  watermark   | "Watermark"
  box         | "caret"
  open_list   | "Pulp"
}

fn go_to(tab: BrowserTab, place: Place) {
  tab.focus("Watch")
  match place {
    :button => {}
    :moused_list => {
      tab.click("Pulp")
      tab.press("escape")
    }
    :pulp | :watermark => tab.focus(place.job)
    :box => tab.focus("Initials")
    :open_list => tab.click("Pulp")
  }
}

// An open list shows the page its choice only once it's closed.
fn close_list(tab: BrowserTab) {
  if tab.count(css("select:open")) == 1 { tab.press("escape") }
  wait(100ms)
}

test "wherever an arrow goes down, it does no other job wherever it repeats" with test_tabs {
  set_time_limit(20m)
  tab = open()
  wait(3s)
  for from in Place.all {
    for to in Place.all {
      // The page can't keep a key from an open list. It only keeps the list shut for one that
      // tilts.
      if from.job == to.job or (to is :open_list and from.job != "tilt") { continue }
      tab.type("Pulp", "Indigo tide")
      tab.type("Watermark", "Fish")
      go_to(tab, from)
      tab.key_down("down")
      close_list(tab)
      chosen = choices(tab)
      expect (from, chosen[0] == "Ember", chosen[1] == "Fern")
        == (from, from.job == "Pulp", from.job == "Watermark")

      go_to(tab, to)
      repeat_twice(tab, "down")
      if to.job == "tilt" { expect (from, to, slope(tab)) == (from, to, "level") }
      tab.key_up("down")
      close_list(tab)
      expect (from, to, choices(tab)) == (from, to, chosen)
    }
  }
}

test "a list that's asked for while Down is tilting opens when that's let go" with test_tabs {
  set_time_limit(20m)
  tab = open()
  wait(3s)
  for opener in ["mouse", "space"] {
    tab.focus("Dip")
    tab.key_down("down")
    if opener == "mouse" { tab.click("Pulp") } else { tab.press_in("Pulp", opener) }
    expect (opener, slope(tab), tab.count(css("select:open"))) == (opener, "down", 0)

    // The browser opens a list only within five real seconds of a key, and drawing can take longer.
    tab.key_repeat("down")
    tab.key_up("down")
    expect (opener, slope(tab), tab.count(css("select:open"))) == (opener, "level", 1)
    close_list(tab)
  }

  expect choices(tab) == ["Indigo tide", "Fish"]
}

test "a held letter either works the screen or is typed, and repeats while the focus stays"
    with test_tabs {
  set_time_limit(20m)
  tab = open()
  wait(3s)
  tab.key_down("d")
  tab.click("Initials")
  repeat_twice(tab, "d")
  tab.key_up("d")
  expect (status(tab), tab.value("Initials")) == ("Dipping…", "")

  // E would find "Ember".
  tab.key_down("e")
  tab.key_repeat("e")
  tab.focus("Pulp")
  repeat_twice(tab, "e")
  tab.key_up("e")
  expect (tab.value("Initials"), choices(tab)[0]) == ("EE", "Indigo tide")
}

test "a held Tab goes on from one control to the next" with test_tabs {
  set_time_limit(20m)
  tab = open()
  tab.key_down("tab")
  repeat_twice(tab, "tab")
  expect tab.is_focused("Wire")
}

test "an arrow that has changed a list doesn't tilt after the mouse is used on that list"
    with test_tabs {
  set_time_limit(20m)
  tab = open()
  wait(3s)
  tab.focus("Pulp")
  tab.key_down("right")
  tab.right_click("Pulp")
  repeat_twice(tab, "right")
  expect (choices(tab)[0], slope(tab)) == ("Ember", "level")
}
