// These open the page, and hold keys down.
import test_tabs { BrowserTab, css, wait }
import ./helpers { choices, open, slope, status, tab_to }

fn repeat_twice(tab: BrowserTab, key: Str) {
  for _ in 0..2 {
    tab.key_repeat(key)
    wait(100ms)
  }
}

test "a held arrow either tilts or changes a list, until it's let go" with test_tabs {
  set_time_limit(20m)
  tab = open()
  wait(3s)
  tab.key_down("right")
  tab_to(tab, "Watermark")
  repeat_twice(tab, "right")
  expect (choices(tab), slope(tab)) == (["Indigo tide", "Fish"], "right")
  tab.key_up("right")
  expect slope(tab) == "level"

  tab.key_down("right")
  expect slope(tab) == "level" and choices(tab) == ["Indigo tide", "Fern"]
  tab_to(tab, "Dip")
  repeat_twice(tab, "right")
  expect slope(tab) == "level"
  tab.key_up("right")
  tab.key_down("right")
  expect slope(tab) == "right"
}
