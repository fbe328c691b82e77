// These open the page, and type in the Initials box.
import test_tabs { BrowserTab, css, wait }
import ./helpers {
  bare, chosen_tool, open, open_at_light, open_folio, open_to_watch, press, press_at, reload, slope,
  status, tab_to, type_keys,
}

test "typing in the box dips, lifts, keeps, tilts, chooses and opens nothing" with test_tabs {
  set_time_limit(20m)
  tab = open_at_light()
  held = status(tab)
  tab.click("Initials")
  type_keys(tab, "k l shift+d f 3 shift+4")
  wait(500ms)
  expect (tab.value("Initials"), status(tab), chosen_tool(tab)) == ("KLD", held, "Tilt")
  expect tab.is_visible("Keep") and tab.count(css("dialog")) == 0

  tab.click("Back to the vat")
  wait(1500ms)
  tab.type("Initials", "")
  type_keys(tab, "d l f k 4")
  tab.key_down("left")
  expect slope(tab) == "level"
  tab.key_up("left")
  expect (tab.value("Initials"), status(tab), chosen_tool(tab)) == ("DLF", bare, "Tilt")
  expect tab.count(css("dialog")) == 0

  press(tab, "enter")
  tab.key_down("left")
  expect slope(tab) == "left"

  // An arrow that's still held becomes the box's too.
  tab.click("Initials")
  expect slope(tab) == "level"
  tab.key_up("left")
  press(tab, "enter")
  expect open_folio(tab).is_empty()
}

type Exit = enter | escape | click | drag_a_finger

test "Enter, Escape or a press on the picture leaves the box, and the keys work again"
    with test_tabs {
  set_time_limit(20m)
  tab = open(has_touch: true)
  for exit in Exit.all {
    tab_to(tab, "Initials")
    type_keys(tab, "a b")

    // By now the box's tip is showing, and that listens for Escape too.
    wait(2s)
    match exit {
      :enter | :escape => tab.press(exit.name)
      :click => press_at(tab, 30, 250, 100ms)
      :drag_a_finger => {
        tab.finger_down(css("canvas"), 30, 250)
        tab.finger_move(css("canvas"), 30, 150)
        tab.finger_up()
      }
    }

    expect (exit, tab.is_focused("Initials"), status(tab))
      == (exit, false, "The water is draining.")
    type_keys(tab, "{Int(exit) + 2} d")
    expect (tab.value("Initials"), status(tab)) == ("AB", "Dipping…")
    expect chosen_tool(tab) == ["Stir", "Drip", "Wire", "Pour cotton"][Int(exit)]
  }
}

test "the box drops all but three letters, and keeps the caret's place" with test_tabs {
  set_time_limit(20m)
  tab = open()
  expect tab.value("Initials") == ""
  tab.paste("Initials", "j. r-9é m x")
  expect tab.value("Initials") == "JRM"
  type_keys(tab, "x ctrl+a 7 space")
  expect tab.value("Initials") == "JRM"
  type_keys(tab, "end backspace backspace home a 1 b")
  expect tab.value("Initials") == "ABJ"
  type_keys(tab, "backspace backspace delete")
  expect tab.value("Initials") == ""
  tab.paste("Initials", "9 ".repeat(50_000) + "wxyz")
  expect tab.value("Initials") == "WXY"
}

test "changing the letters takes over from the apprentice, and a dropped key doesn't"
    with test_tabs {
  set_time_limit(20m)
  tab = open_to_watch()
  tab_to(tab, "Initials")
  for (keys, has_changed) in [
    ("4 left", false), ("a b c", true), ("d", false), ("backspace", true),
  ] {
    type_keys(tab, keys)
    expect (keys, chosen_tool(tab)) == (keys, if has_changed { "Tilt" } else { "Watch" })
    if has_changed { tab.fire_event("Watch", "click") }
  }
}

fn after_reload(tab: BrowserTab) -> Text {
  reload(tab)
  tab.value("Initials")
}

test "after a reload, the box has what was last put in it, in any tab" with test_tabs {
  set_time_limit(20m)
  (first, second) = (open(), open())
  first.type("Initials", "abc")
  second.type("Initials", "xy")

  // A letter that's dropped isn't put in the box.
  first.press_in("Initials", "d")
  expect first.value("Initials") == "ABC" and after_reload(first) == "XY"

  second.focus("Initials")
  type_keys(second, "end backspace backspace")
  expect after_reload(first) == ""
}

test "stored initials that can't be read leave the box empty, and full storage doesn't stop it"
    with test_tabs {
  set_time_limit(20m)
  tab = open()
  for (stored, shown) in [("ABCD", ""), ("ab", ""), ("A1", ""), ("É", ""), ("AZ", "AZ")] {
    tab.store(:local, storage_key, stored)
    expect (stored, after_reload(tab)) == (stored, shown)
  }

  tab.set_storage_full(true)
  tab.type("Initials", "jrm")
  expect tab.value("Initials") == "JRM" and after_reload(tab) == "AZ"
}
