// These open the page, and take its GPU away.
import test_tabs { BrowserTab, becomes_true, css, wait }
import ./helpers {
  account, brightness, choices, choose, chosen_tool, color, draw, is_blue, is_watching, is_white,
  is_wood, let_drain, middle_row, open, open_bare, open_folio, open_to_drain, open_to_watch, press,
  press_at, slope, status, store_sheets, type_keys,
}

const no_gpu = "This page needs WebGPU."

test "a browser with no GPU is told so" with test_tabs {
  expect test_tabs.open_tab("/").is_visible(no_gpu)
}

test "a sheet and the wires that were drawn outlast a lost GPU" with test_tabs {
  set_time_limit(20m)
  tab = open_to_drain()
  tab.click("Wire")
  press_at(tab, 300, 200, 100ms)
  press(tab, "l")
  label = status(tab)
  expect label.starts_with("Sheet 1: ")
  tab.lose_gpu(missing_for: 100ms)
  wait(3s)
  expect (status(tab), choices(tab)) == (label, ["Indigo tide", "Your own"])
}

// Takes the GPU away for a while, and expects the work to go on from where it was.
fn interrupt(tab: BrowserTab) {
  (words, chosen, figures) = (status(tab), choices(tab), account(tab))
  tab.lose_gpu(missing_for: 5s)
  wait(3s)
  expect tab.is_visible(no_gpu) and tab.count(css("button")) == 0

  expect becomes_true(5s, () => tab.count(css("button")) > 0)
  wait(150ms)
  draw(tab)
  expect not tab.is_visible(no_gpu)
  expect (status(tab), choices(tab)) == (words, chosen)

  // Wet fiber has had those few frames in which to settle.
  slack = if words == "The water is draining." { 4 } else { 0 }
  for k, figure in account(tab) { expect (figure - figures[k]).abs() <= slack }
}

test "at every stage, the work and its picture outlast a lost GPU" with test_tabs {
  set_time_limit(20m)
  tab = open()
  wait(70ms)
  interrupt(tab)
  expect status(tab) == "Dipping…"

  wait(3s)
  tab.type("Pulp", "Ember")
  tab.type("Watermark", "Sun")
  wait(100ms)
  interrupt(tab)
  expect status(tab) == "The water is draining."
  expect is_wood(color(tab, 320, 96)) and middle_row(tab).any(is_blue)

  let_drain(tab)
  wait(200ms)
  draw(tab)
  on_mold = middle_row(tab)
  interrupt(tab)
  expect middle_row(tab) == on_mold

  press(tab, "l")
  wait(2s)
  interrupt(tab)
  lit = middle_row(tab, lower_by: 20)
  expect status(tab).starts_with("Sheet 1: ")
  expect lit.any(is_blue) and lit.any(seen => brightness(seen) > 190)

  press(tab, "l")
  interrupt(tab)
  tab.click("Dip")
  wait(3s)
  press(tab, "l")
  expect status(tab).starts_with("Sheet 2: ")
}

test "a hidden tab can lose its GPU and find another between two frames" with test_tabs {
  set_time_limit(20m)
  tab = open_to_drain()
  tab.hide()
  tab.lose_gpu(missing_for: 100ms)
  wait(5s)
  tab.show()
  wait(200ms)
  draw(tab)
  expect status(tab) == "The water is draining." and middle_row(tab).any(is_blue)
}

test "the apprentice goes on after a GPU that's lost only for a moment" with test_tabs {
  set_time_limit(20m)
  tab = open_to_watch()
  wait(3s)
  expect status(tab) == "The water is draining."
  tab.lose_gpu(missing_for: 100ms)
  wait(3s)
  draw(tab)
  expect status(tab) == "The water is draining." and is_watching(tab)
  expect List.filled_by(100, k => color(tab, 170 + F64(k) * 3, 242)).any(is_white)
}

test "a press while the GPU is away lays no wire when it's back" with test_tabs {
  set_time_limit(20m)
  tab = open_bare("Wire")
  tab.lose_gpu(missing_for: 100ms)
  wait(500ms)
  press_at(tab, 300, 200, 100ms)
  wait(3s)
  expect choices(tab)[1] == "No wires"
  press_at(tab, 300, 200, 100ms)
  expect choices(tab)[1] == "Your own"
}

test "an arrow that's let go while the GPU is away doesn't leave the screen tilted" with test_tabs {
  set_time_limit(20m)
  tab = open_to_drain()
  tab.key_down("left")
  expect slope(tab) == "left"
  tab.lose_gpu(missing_for: 5s)
  wait(3s)
  tab.key_up("left")
  wait(6s)
  expect slope(tab) == "level" and not is_watching(tab)
}

// This is one of README.md's limits.
test "a shortcut that's pressed before the page says that the GPU has gone runs when it's back"
    with test_tabs {
  set_time_limit(20m)
  tab = open()
  wait(3s)
  tab.lose_gpu(missing_for: 3s)
  wait(1s)
  press(tab, "l")
  expect status(tab) == "The water is draining."
  wait(4s)
  expect status(tab).starts_with("Sheet 1: ")
}

fn lose_gpu(tab: BrowserTab) {
  tab.lose_gpu(missing_for: 3s)
  wait(2500ms)
  expect tab.is_visible(no_gpu) and not tab.is_visible("Initials")
}

fn wait_for_gpu(tab: BrowserTab) {
  expect becomes_true(5s, () => not tab.is_visible(no_gpu))
  wait(200ms)
}

test "letters that are typed while the GPU is away do nothing, and the box has the focus after it"
    with test_tabs {
  set_time_limit(20m)
  tab = open(width: 960, height: 680)
  wait(4s)
  tab.click("Initials")
  press(tab, "a")
  lose_gpu(tab)
  type_keys(tab, "l k")
  wait_for_gpu(tab)
  expect status(tab) == "The water is draining." and not tab.has_text(css("body"), "saved")
  expect tab.value("Initials") == "A" and tab.is_focused("Initials")
  press(tab, "d")
  expect (tab.value("Initials"), status(tab)) == ("AD", "The water is draining.")

  press(tab, "enter")
  lose_gpu(tab)
  type_keys(tab, "l k d f 4")
  wait_for_gpu(tab)
  expect (status(tab), chosen_tool(tab), tab.count(css("dialog")))
    == ("The water is draining.", "Tilt", 0)
  expect not tab.is_focused("Initials") and open_folio(tab).is_empty()
}

type Setting = watching | at_light | in_box | in_list | in_folio | in_question

// All that a key could change, and any notice. The sheet is either draining or at the light.
fn outcome(tab: BrowserTab) -> List<Text> {
  tab.texts(css("[role=status], [role=alert], .keep, .hint, dialog, option:checked"))
    + [tab.value("Initials"), "{tab.downloads().size}"]
}

test "wherever the focus was, no key that's pressed without a GPU does anything, then or later"
    with test_tabs {
  set_time_limit(20m)
  tab = open_to_watch()
  store_sheets(tab, 1)
  wait(2s)
  keys = "d l k f 4 x left down backspace escape tab enter space".split(' ').list()
  for setting in Setting.all {
    match setting {
      :watching => {}
      :at_light => press(tab, "l")
      :in_box => {
        tab.click("Initials")
        type_keys(tab, "a b left shift+left")
      }
      :in_list => tab.focus("Pulp")
      :in_folio => _ = open_folio(tab)
      :in_question => {
        choose(tab, 1)
        tab.click("Discard")
      }
    }

    before = outcome(tab)
    lose_gpu(tab)
    for key in keys { tab.press(key) }
    for key in keys { tab.key_down(key) }
    wait_for_gpu(tab)
    for key in keys { tab.key_repeat(key) }
    wait(200ms)
    expect (setting, outcome(tab)) == (setting, before)
    for key in keys { tab.key_up(key) }
    wait(200ms)
    expect (setting, outcome(tab)) == (setting, before)

    // The A is still selected.
    if setting is :in_box {
      press(tab, "c")
      expect tab.value("Initials") == "CB"
    }
  }

  expect tab.is_focused("No")
}
