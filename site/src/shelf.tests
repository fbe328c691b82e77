// These open the page, and keep sheets.
import test_tabs { BrowserTab, becomes_true, css, wait }
import ./helpers {
  choose, folio_labels, hint, is_watching, keep_held, label, make_sheet, open, open_at_light,
  open_folio, open_to_watch, press, reload, save_picture, says, status, store_sheets, tab_to,
}

test "with storage full, Keep says so and stays Keep, and works once there's room" with test_tabs {
  set_time_limit(20m)
  tab = open_at_light()
  tab.set_storage_full(true)
  tab.click("Keep")
  expect says(tab, "Sheet 1 couldn't be kept. The browser won't store it.")
  expect tab.is_visible("Keep") and not tab.is_visible("Kept")
  expect save_picture(tab).size > 100_000

  tab.set_storage_full(false)
  keep_held(tab)
  expect hint(tab).starts_with("Press the sheet") and not tab.is_visible("Keep")
}

test "K keeps the apprentice's sheet and takes over, and away from the light it does nothing"
    with test_tabs {
  set_time_limit(20m)
  tab = open_to_watch()
  wait(3s)
  press(tab, "k")
  expect is_watching(tab) and not tab.is_visible("Keep")
  expect becomes_true(30s, () => status(tab).starts_with("Sheet 1: "))
  expect tab.is_visible("Keep")
  press(tab, "shift+k")
  expect says(tab, "Kept") and not is_watching(tab)

  make_sheet(tab)
  expect status(tab).starts_with("Sheet 2: ") and tab.is_visible("Keep")
}

test "of two tabs that keep a twelfth sheet at the same moment, just one does" with test_tabs {
  set_time_limit(20m)
  (first, second) = (open_at_light(), open_at_light())
  store_sheets(first, 11)
  for tab in [first, second] { tab.press("k") }
  full = "The folio is full. Discard a sheet to make room."
  expect becomes_true(5s, () => first.is_visible(full) or second.is_visible(full))
  (winner, loser) = if first.is_visible(full) { (second, first) } else { (first, second) }
  expect says(winner, "Kept") and loser.is_visible("Keep")
}

// Discards the folio sheet that's held, and returns the labels that the folio then shows.
fn discard_held(tab: BrowserTab) -> List<Text> {
  tab.click("Discard")
  tab.click("Yes, discard it")
  expect says(tab, "Close")
  folio_labels(tab)
}

test "a full folio pushes nothing out, and a yes discards just the one sheet" with test_tabs {
  set_time_limit(20m)
  tab = open_at_light()
  var kept = List<Text>()
  for k in 1..=12 {
    keep_held(tab)
    kept.insert(0, label(tab))
    make_sheet(tab, draining: 150ms * k)
  }

  tab.click("Keep")
  expect says(tab, "The folio is full. Discard a sheet to make room.") and tab.is_visible("Keep")
  expect open_folio(tab) == kept and Set.of(kept).size == 12

  choose(tab, 5)
  press(tab, "k")
  expect label(tab) == kept[4] and tab.count(css("dialog")) == 0
  for answer in ["No", "escape"] {
    tab.click("Discard")
    if answer == "No" { tab.click(answer) } else { tab.press(answer) }
    expect open_folio(tab) == kept
    press(tab, "escape")

    // Any sooner, the next Discard would be the second half of a double click.
    wait(500ms)
  }

  _ = kept.remove(4)
  expect discard_held(tab) == kept
  press(tab, "escape")
  expect status(tab).starts_with("Sheet 13: ")

  reload(tab)
  expect open_folio(tab) == kept
  tab.press("escape")
  wait(6s)
  press(tab, "l")
  keep_held(tab)
  kept.insert(0, label(tab))
  expect open_folio(tab) == kept
}

test "once its copy is discarded, a sheet can be kept again" with test_tabs {
  set_time_limit(20m)
  tab = open_at_light()
  keep_held(tab)
  _ = open_folio(tab)
  choose(tab, 1)
  expect discard_held(tab) == []
  press(tab, "f")
  keep_held(tab)
  expect open_folio(tab) == [label(tab)]
}

test "two tabs share the folio, and neither undoes what the other did" with test_tabs {
  set_time_limit(20m)
  (first, second) = (open_at_light(), open())
  wait(3s)
  press(second, "l")
  for tab in [first, second] { keep_held(tab) }
  (of_first, of_second) = (label(first), label(second))
  for tab in [first, second] { expect open_folio(tab) == [of_second, of_first] }

  second.press("escape")
  choose(first, 1)
  expect discard_held(first) == [of_first] and says(second, "Keep")
  make_sheet(second, draining: 3s)
  keep_held(second)
  third = label(second)
  expect Set.of([of_first, of_second, third]).size == 3
  for tab in [first, second] {
    reload(tab)
    expect open_folio(tab) == [third, of_first]
  }
}

test "a sheet that's spoiled is left out, and the others are as they were" with test_tabs {
  set_time_limit(20m)
  tab = open()
  store_sheets(tab, 4)
  var spoiled = tab.stored_file("folio/2")?.body else panic("it wasn't stored")
  spoiled[spoiled.size / 2] ^= 64
  tab.store_file("folio/2", spoiled)
  tab.store_file("folio/4", "not a sheet".bytes)
  reload(tab)
  expect open_folio(tab) == ["3 g/m², 100% even", "1 g/m², 100% even"]
}

test "the keyboard alone can keep, choose, save and discard" with test_tabs {
  set_time_limit(20m)
  tab = open_at_light()
  tab_to(tab, "Keep")
  tab.press("enter")
  expect says(tab, "Kept") and tab.is_focused("Kept")
  tab_to(tab, "Watermark")
  [only] = open_folio(tab) else panic("one sheet was kept")
  tab_to(tab, only)
  press(tab, "enter")
  expect status(tab) == "From the folio: {only}"

  tab_to(tab, "Save picture")
  press(tab, "space")
  expect becomes_true(60s, () => tab.downloads().size == 1)
  tab_to(tab, "Discard")
  tab.press("enter")
  expect tab.is_focused("No")
  tab_to(tab, "Yes, discard it")
  tab.press("enter")
  expect says(tab, "The folio is empty.")
  press(tab, "f")
  expect status(tab) == "Sheet 1: {only}" and tab.count(css("dialog")) == 0
}

test "a notice stays for ten seconds, or until the folio is opened" with test_tabs {
  set_time_limit(20m)
  refusal = "Sheet 1 couldn't be kept. The browser won't store it."
  tab = open_at_light(width: 960, height: 680)
  tab.set_storage_full(true)
  tab.click("Keep")
  expect says(tab, refusal)
  wait(9s)
  expect hint(tab) == refusal
  wait(2s)
  expect hint(tab) == "Press the sheet to look closer."

  tab.click("Keep")
  expect says(tab, refusal)
  for step in ["Folio", "Close"] { tab.click(step) }
  expect hint(tab) == "Press the sheet to look closer."
}
