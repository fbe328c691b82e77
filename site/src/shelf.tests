// These open the page, and keep sheets.
import test_tabs { BrowserTab, css, wait }
import ./helpers { keep_held, make_sheet, open, open_at_light, press, says, status }

fn hint(tab: BrowserTab) -> Text { tab.texts(css(".hint")).join("") }

test "with storage full, Keep says so and stays Keep, and works once there's room" with test_tabs {
  set_time_limit(20m)
  tab = open_at_light()
  tab.set_storage_full(true)
  tab.click("Keep")
  expect says(tab, "Sheet 1 couldn't be kept. The browser won't store it.")
  expect tab.is_visible("Keep") and not tab.is_visible("Kept")
  expect helpers.save_picture(tab).size > 100_000

  tab.set_storage_full(false)
  keep_held(tab)
  expect hint(tab).starts_with("Press the sheet") and not tab.is_visible("Keep")
}

test "K keeps the apprentice's sheet and takes over, and away from the light it does nothing"
    with test_tabs {
  set_time_limit(20m)
  tab = helpers.open_to_watch()
  wait(3s)
  press(tab, "k")
  expect tab.attribute("Watch", "aria-pressed") == "true" and not tab.is_visible("Keep")
  expect test_tabs.becomes_true(30s, () => status(tab).starts_with("Sheet 1: "))
  expect tab.is_visible("Keep")
  press(tab, "shift+k")
  expect says(tab, "Kept") and tab.attribute("Watch", "aria-pressed") == "false"

  make_sheet(tab)
  expect status(tab).starts_with("Sheet 2: ") and tab.is_visible("Keep")
}

test "of two tabs that keep a twelfth sheet at the same moment, just one does" with test_tabs {
  set_time_limit(20m)
  (first, second) = (open_at_light(), open_at_light())
  helpers.store_sheets(first, 11)
  for tab in [first, second] { tab.press("k") }
  full = "The folio is full. Discard a sheet to make room."
  expect test_tabs.becomes_true(5s, () => first.is_visible(full) or second.is_visible(full))
  (winner, loser) = if first.is_visible(full) { (second, first) } else { (first, second) }
  expect says(winner, "Kept") and loser.is_visible("Keep")
}
