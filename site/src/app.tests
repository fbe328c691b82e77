// These open the page, and leave the apprentice to work.
import test_tabs { becomes_true, css, wait }
import ./helpers {
  account, choices, color, draw, hint, is_watching, is_white, label, let_drain, open_folio,
  open_to_watch, press, press_at, says, status,
}

test "the apprentice works until the person takes over, and again when asked" with test_tabs {
  set_time_limit(20m)
  tab = open_to_watch()
  expect tab.is_visible("The apprentice is at work. Touch anything to take over.")

  // Their hand is a white ring, which goes from side to side along this row.
  wait(3s)
  draw(tab)
  expect List.filled_by(100, k => color(tab, 170 + F64(k) * 3, 242)).any(is_white)
  expect becomes_true(30s, () => status(tab).starts_with("Sheet 1: "))

  press_at(tab, 30, 250, 100ms)
  wait(12s)
  expect status(tab).starts_with("Sheet 1: ") and not is_watching(tab)

  tab.click("Watch")
  wait(5s)
  expect status(tab) == "The water is draining."
  expect choices(tab) == ["Ember", "Fern"]
}

test "left alone, the apprentice makes the same six sheets" with test_tabs {
  set_time_limit(20m)
  tab = open_to_watch(width: 960, height: 680)
  for k, (weight, evenness) in [(71, 72), (70, 70), (76, 80), (75, 77), (71, 65), (70, 74)] {
    expect becomes_true(60s, () => status(tab).starts_with("Sheet {k + 1}: "))
    expect (status(tab), account(tab)[2]) == ("Sheet {k + 1}: {weight} g/m², {evenness}% even", 2)
  }
}

test "a right click leaves the apprentice at work, and Save picture takes over" with test_tabs {
  set_time_limit(20m)
  tab = open_to_watch(width: 960, height: 680)
  wait(3s)
  tab.right_click(css("canvas"))
  wait(100ms)
  expect is_watching(tab)
  expect becomes_true(30s, () => status(tab).starts_with("Sheet 1: "))
  tab.click("Save picture")
  wait(15s)
  expect status(tab) == "Sheet 1: 71 g/m², 72% even"
  expect hint(tab) == "Press the sheet to look closer."
}

test "a first sheet goes as README.md says" with test_tabs {
  set_time_limit(20m)
  tab = open_to_watch()
  wait(20s)
  expect status(tab) == "Sheet 1: 71 g/m², 72% even"
  press(tab, "d")
  expect becomes_true(3s, () => status(tab) == "The water is draining.") and not is_watching(tab)
  for key in ["left", "right", "left", "right"] {
    tab.key_down(key)
    wait(300ms)
    tab.key_up(key)
  }

  let_drain(tab)
  press(tab, "l")
  expect status(tab).starts_with("Sheet 2: ")
  press(tab, "k")
  expect says(tab, "Kept") and open_folio(tab) == [label(tab)]
}
