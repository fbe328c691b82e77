import shading { vec2 }
import test_tabs { BrowserTab, TestColor, css, wait }
import ./helpers {
  choices, clear_screen, color, draw, has_wire_near, is_copper, offers_own, open, open_bare, pick,
  press, press_at, reload, stroke, tab_to, wired,
}
import ./watermarks { Watermark }

test "a drawing reads back exactly, over any figure and with all the wire used" {
  var wires = Watermark.all[each(0..Watermark.all.size)].wires()
  while wires.size < most_wires {
    wires.push(Wire { from: vec2(2, 2 + F32(wires.size) / 37), to: vec2(166, 114) })
  }

  expect from_text(to_text(wires)) == wires
}

test "a drawing that's spoiled, or that no hand could have laid, can't be read" {
  wire = Wire { from: vec2(10, 10), to: vec2(20, 10) }
  text = to_text([wire, wire])
  for size in 0..text.cut('=').0.size { expect from_text(text[..size]) is none }
  expect from_text(to_text(List.filled(most_wires + 1, wire))) is none
  expect from_text(to_text([Wire { ..wire, to: vec2(1e30, 10) }])) is none
}

fn stored(tab: BrowserTab) -> List<Wire>? { from_text(try tab.stored(:local, key)) }

test "after a reload, the page opens with the fish, and Your own puts the drawing back"
    with test_tabs {
  set_time_limit(20m)
  tab = open_bare("Wire", width: 960, height: 680)
  stroke(tab, (400, 400), (560, 400))
  pick(tab, "Fern")
  drawn = stored(tab) else panic("nothing was stored")

  reload(tab)
  expect choices(tab)[1] == "Fish" and offers_own(tab)
  clear_screen(tab)
  pick(tab, "Your own")

  // The last two places are on the fish and on the fern.
  places: List<(F64, F64)> = [(402, 400), (480, 400), (558, 400), (345, 330), (480, 308)]
  expect wired(tab, places) == [true, true, true, false, false]

  // One more piece shows how many were put back, and so how much wire is left.
  press(tab, "4")
  press_at(tab, 300, 200, 100ms)
  added_to = stored(tab) else panic("nothing was stored")
  expect added_to.size == drawn.size + 1 and added_to[..drawn.size] == drawn
}

test "the drawing that's stored is the last that was drawn on, in any tab" with test_tabs {
  set_time_limit(20m)
  (first, second) = (open(), open())
  for tab in [first, second] { pick(tab, "No wires") }
  wait(2s)
  for tab in [first, second] { press(tab, "4") }
  stroke(first, (200, 200), (300, 200))
  of_first = stored(first)
  stroke(second, (200, 300), (300, 300))
  of_second = stored(second)
  expect of_first is not none and of_second is not none and of_second != of_first

  // Neither picking a drawing nor leaving the page is drawing on it.
  pick(first, "Sun")
  pick(first, "Your own")
  reload(first)
  expect stored(first) == of_second and offers_own(first)

  second.close()
  first.store(:local, key, "spoiled")
  reload(first)
  expect choices(first)[1] == "Fish" and not offers_own(first)
}

test "a stored drawing that used all the wire comes back with none left" with test_tabs {
  set_time_limit(20m)
  tab = open()
  tab.store(:local, key, to_text(List.filled(most_wires, Wire {
    from: vec2(9, 9),
    to: vec2(11, 9),
  })))

  reload(tab)
  press(tab, "4")
  expect not tab.has_text(css(".hint"), "The wire has run out.")
  pick(tab, "Your own")
  expect tab.has_text(css(".hint"), "The wire has run out.")
}

// Two columns of pixels, which cross every figure and a wire from (400, 400) to (560, 400).
fn columns(tab: BrowserTab) -> List<TestColor> {
  draw(tab)
  List.filled_by(300, k => color(tab, 420 + F64(k % 2) * 120, 190 + F64(k / 2) * 2))
}

fn copper_in(pixels: [TestColor]) -> List<Bool> { pixels.map(is_copper) }

test "a drawing outlasts the arrows, and only a stroke that lays wire replaces it" with test_tabs {
  set_time_limit(20m)
  tab = open_bare("Wire", width: 960, height: 680)
  tab.type("Pulp", "Plain cotton")
  expect not offers_own(tab)
  stroke(tab, (400, 400), (560, 400))
  wait(100ms)
  drawn = copper_in(columns(tab))
  expect drawn.has(true) and choices(tab)[1] == "Your own"
  tab_to(tab, "Watermark")
  titles = ["Your own", "Fish", "Fern", "Sun", "Boat", "Moon", "Moth", "No wires"]
  for title in titles[1..] {
    press(tab, "down")
    expect choices(tab)[1] == title
  }

  for title in reverse titles[..7] {
    press(tab, "up")
    expect choices(tab)[1] == title
  }

  expect copper_in(columns(tab)) == drawn

  pick(tab, "Sun")
  sun = copper_in(columns(tab))
  stroke(tab, (60, 200), (60, 450))
  wait(100ms)
  expect choices(tab)[1] == "Sun"
  pick(tab, "Your own")
  expect sun != drawn and copper_in(columns(tab)) == drawn

  pick(tab, "Sun")
  press_at(tab, 250, 200, 100ms)
  pick(tab, "No wires")
  pick(tab, "Your own")
  expect copper_in(columns(tab)) == sun and has_wire_near(tab, 250, 200)
}
