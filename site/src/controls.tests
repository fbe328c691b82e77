// These open the page, and read its words and work its lists.
import test_tabs { css, wait }
import ./helpers {
  account, bare, choices, color, draw, is_blue, is_copper, middle_row, open, press_at, status,
}

test "the words follow a sheet from the vat to the light" with test_tabs {
  set_time_limit(20m)
  tab = open()
  wait(500ms)
  expect status(tab) == "Dipping…" and tab.is_disabled("Hold to the light")
  expect tab.texts(css(".account li")) == ["0% floating", "0% settled", "0% spilled"]

  wait(1500ms)
  [floating, settled, spilled] = account(tab) else panic("three figures")
  expect status(tab) == "The water is draining."
  expect floating > settled > spilled and floating + settled + spilled == 100

  tab.key_down("ArrowLeft")
  wait(2s)
  tab.key_up("ArrowLeft")
  expect account(tab)[2] > spilled + 3

  wait(20s)
  expect status(tab) == "Drained. Hold it to the light, or dip again." and account(tab)[0] == 0
  tab.press("l")
  wait(100ms)
  expect status(tab).starts_with("Sheet 1: ") and status(tab).ends_with("% even")
  tab.click("Back to the vat")
  wait(100ms)
  expect status(tab) == bare
}

test "the pulp and the watermark can be changed" with test_tabs {
  set_time_limit(20m)
  tab = open()
  wait(70ms)
  tab.press("4")
  tab.type("Pulp", "Ember")
  tab.type("Watermark", "No wires")
  wait(70ms)
  draw(tab)
  expect not List.filled_by(20, k => color(tab, 285, 290 + F64(k))).any(is_copper)

  wait(3s)
  draw(tab)
  expect middle_row(tab).any(seen => seen.r > seen.b + 40) and not middle_row(tab).any(is_blue)

  expect tab.attribute("Wire", "aria-pressed") == "true"
  expect tab.is_visible("Draw with raised wire, and then dip, for a watermark.")
  press_at(tab, 300, 200, 1ms)
  wait(100ms)
  expect choices(tab) == ["Ember", "Your own"]
}
