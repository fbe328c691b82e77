// These open the page, and open its lists.
import test_tabs { BrowserTab, css, wait }
import ./helpers { choices, open_to_watch, status, tab_to }

fn is_watching(tab: BrowserTab) -> Bool { tab.has_text(css(".hint"), "The apprentice is at work.") }

test "choosing the pulp that's already shown takes over, and the sheet is left to me"
    with test_tabs {
  set_time_limit(20m)
  tab = open_to_watch(width: 960, height: 680)
  wait(1s)
  tab.click("Pulp")
  tab.press("enter")
  expect not is_watching(tab)
  wait(35s)
  expect status(tab) == "Drained. Hold it to the light, or dip again."
  expect choices(tab) == ["Indigo tide", "Fish"]
}

test "tabbing to a list doesn't take over, and Space and then Escape does" with test_tabs {
  set_time_limit(20m)
  tab = open_to_watch(width: 960, height: 680)
  tab_to(tab, "Watermark")
  expect is_watching(tab)
  for key in ["space", "escape"] { tab.press(key) }
  expect not is_watching(tab)
}
