// These open the page, and check when a press works the screen and when it doesn't.
import test_tabs { BrowserTab, wait }
import ./helpers { choices, open, point, status, stroke, wired }

const bare = "The screen is bare. Dip it in the vat."

// The first sheet has been at the light for two seconds, and the screen has no wires.
fn open_at_light(title: Str) -> BrowserTab {
  tab = open(width: 960, height: 680)
  tab.type("Watermark", "No wires")
  tab.click(title)
  wait(2s)
  tab.press("l")
  wait(2s)
  tab
}

test "a stroke does nothing while the screen slides into view, and works once it's at rest"
    with test_tabs {
  set_time_limit(20m)
  title = each("Wire", "Pour madder")
  tab = open_at_light(title)
  tab.click("Back to the vat")
  wait(300ms)
  stroke(tab, (400, 400), (560, 400))
  wait(2s)
  expect (status(tab), choices(tab)[1]) == (bare, "No wires")

  stroke(tab, (400, 400), (560, 400))
  if title == "Wire" {
    expect wired(tab, [(480, 400)]) == [true] and choices(tab)[1] == "Your own"
  } else {
    expect status(tab) == "The water is draining."
  }
}

test "a press that's held through the slide begins where the pointer is by then" with test_tabs {
  set_time_limit(20m)
  tab = open_at_light("Wire")
  tab.click("Back to the vat")
  point(tab, 400, 200)
  tab.pointer_down()
  wait(400ms)
  point(tab, 400, 400)
  wait(1600ms)
  point(tab, 560, 400)
  tab.pointer_up()
  along: List<(F64, F64)> = [(400, 400), (480, 400), (559, 400)]
  above: List<(F64, F64)> = [(400, 200), (400, 300), (400, 390)]
  expect wired(tab, along + above) == [true, true, true, false, false, false]
}
