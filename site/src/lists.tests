// These open the page, and open its lists.
import test_tabs { css, wait }
import ./helpers { choices, is_watching, open_to_watch, status, tab_to }

test "choosing the pulp that's already shown takes over, and the sheet is left to me"
    with test_tabs {
  set_time_limit(20m)
  tab = open_to_watch(width: 960, height: 680)
  wait(1s)
  tab.click("Pulp")
  tab.press("enter")
  expect not is_watching(tab)
  wait(35s)
  expect status(tab) == "Drained. Hold it to the light, or dip again."
  expect choices(tab) == ["Indigo tide", "Fish"]
}

test "tabbing to a list doesn't take over, and Space and then Escape does" with test_tabs {
  set_time_limit(20m)
  tab = open_to_watch(width: 960, height: 680)
  tab_to(tab, "Watermark")
  expect is_watching(tab)
  for key in ["space", "escape"] { tab.press(key) }
  expect not is_watching(tab)
}

// The browser decides what opens a list, so this asks it.
test "whatever is done to a list takes over if it opens it, and otherwise doesn't" with test_tabs {
  set_time_limit(20m)
  tab = open_to_watch()
  keys = ["", "shift+", "ctrl+", "alt+", "meta+"].flat_map(
    modifier => ["space", "enter", "f4", "escape"].map(key => "{modifier}{key}")
  )

  var openers = Set<Text>()
  for list in ["Pulp", "Watermark"] {
    for way in ["click", "tap", "right click", "hover", "alt+up", "alt+down", "ctrl+up"] + keys {
      match way {
        "click" => tab.click(list)
        "tap" => tab.tap(list)
        "right click" => tab.right_click(list)
        "hover" => tab.hover(list)
        else => tab.press_in(list, way)
      }

      is_open = tab.count(css("select:open")) == 1
      expect (list, way, is_watching(tab)) == (list, way, not is_open)
      if is_open {
        _ = openers.add(way)
        tab.press("escape")
        tab.press_in("Watch", "enter")
      }
    }
  }

  expect ["click", "tap", "space", "enter", "f4", "alt+down"].all(way => openers.has(way))
}

// The list is at its first choice, so Up changes nothing here.
test "Up takes over in a list that Tab reached, since on a Mac it opens the list" with test_tabs {
  set_time_limit(20m)
  tab = open_to_watch()
  tab_to(tab, "Pulp")
  tab.press("up")
  expect not is_watching(tab) and choices(tab) == ["Indigo tide", "Fish"]
}
