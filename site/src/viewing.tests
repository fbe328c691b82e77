// These open the page, and look closely at sheets that are held to the light.
import math
import test_tabs { BrowserTab, TestColor, wait }
import ./fiber { Dye }
import ./helpers {
  brightness, choices, clear_screen, color, draw, draw_now, is_wood, let_drain, middle_row, open,
  point, press, press_at, roughness, status, stroke,
}

test "a sheet glows against the window, with its watermark and the colors that settled"
    with test_tabs {
  set_time_limit(20m)
  tab = open()
  wait(16s)
  draw(tab)
  on_mold = middle_row(tab)
  expect roughness(tab, 130, 350) > 8
  tab.click("Hold to the light")
  wait(2s)
  draw(tab)

  // The sheet is held a little lower than it lay.
  lit = middle_row(tab, lower_by: 20)
  expect lit.any(seen => brightness(seen) > 190 and seen.r > seen.b + 20)
  bluest = on_mold.find(on_mold.max_by(seen => seen.b - seen.r) else panic("no pixels")) else 0
  expect lit[bluest].b > lit[bluest].r

  // The fish's belly is a bright line.
  expect brightness(color(tab, 285, 318)) > brightness(color(tab, 285, 326)) + 25

  // It has strands in it, and a ragged edge that a straight row of pixels goes in and out of.
  expect roughness(tab, 135, 370) > 12
  fringe = List.filled_by(35, k => brightness(color(tab, 150 + F64(k) * 10, 408)))
  expect fringe.any(level => level > 190) and fringe.any(level => level < 130)

  // The loft is dim and warm, where the vat was blue.
  loft = color(tab, 60, 250)
  expect brightness(loft) < 100 and loft.r > loft.b
}

// The mold has just come up with plain cotton, and has no wires, so little but its handling shows.
fn open_plain() -> BrowserTab {
  tab = open()
  tab.type("Pulp", "Plain cotton")
  tab.type("Watermark", "No wires")
  wait(1700ms)
  tab
}

// Rocks the mold for ten seconds, by dragging this far to each side of its middle in turn.
fn shake(tab: BrowserTab, x: F64, y: F64, strokes: Int) {
  point(tab, 320, 250)
  tab.pointer_down()
  for turn in 0..strokes {
    if turn % 2 == 0 { point(tab, 320 + x, 250 + y) } else { point(tab, 320 - x, 250 - y) }
    wait(10s / strokes)
  }

  tab.pointer_up()
}

fn hold_to_light(tab: BrowserTab) {
  tab.click("Hold to the light")
  wait(2s)
  draw(tab)
}

// How much the brightness changes from each square to the next, across the middle of the sheet and
// down it. A square is `side` pixels wide, and the answers are in tenths of a level.
data Contrast { across: Int, down: Int }

fn contrast(tab: BrowserTab, side: Int, squares: Int) -> Contrast {
  corner = F64(side * squares / 2)
  sums = List.filled_by(squares, row => List.filled_by(squares, column => {
    light_in(tab, 320 - corner + F64(column * side), 270 - corner + F64(row * side), side)
  }))

  var across = 0, down = 0
  for row in 1..squares {
    for column in 1..squares {
      across += (sums[row][column] - sums[row][column - 1]).abs()
      down += (sums[row][column] - sums[row - 1][column]).abs()
    }
  }

  pixels = ((squares - 1) * side).pow(2)
  Contrast { across: across * 10 / pixels, down: down * 10 / pixels }
}

fn light_in(tab: BrowserTab, x: F64, y: F64, side: Int) -> Int {
  List
    .filled_by(side * side, k => brightness(color(tab, x + F64(k % side), y + F64(k / side))))
    .sum()
}

// The brightness changes little along a strand, and sharply from one strand to the next.
test "the grain shows against the light, and runs the way that the sheet was shaken"
    with test_tabs {
  set_time_limit(20m)
  is_sideways = each(true, false)
  tab = open_plain()
  if is_sideways { shake(tab, 190, 0, strokes: 10) } else { shake(tab, 0, 140, strokes: 10) }
  hold_to_light(tab)
  seen = contrast(tab, side: 1, squares: 50)
  (along, against) = if is_sideways { (seen.across, seen.down) } else { (seen.down, seen.across) }
  expect against > along * 6 / 5 and against > 30
}

// These squares are large enough to average the strands away.
fn cloudiness(handle: fn(BrowserTab)) -> Int {
  tab = open_plain()
  handle(tab)
  hold_to_light(tab)
  seen = contrast(tab, side: 8, squares: 14)
  tab.close()
  seen.across + seen.down
}

test "clouds show against the light, and brisk shaking breaks them up" with test_tabs {
  set_time_limit(20m)
  still = cloudiness(_ => wait(10s))
  shaken = cloudiness(tab => shake(tab, 190, 0, strokes: 20))
  expect still > 55 and shaken < still * 3 / 4
}

fn dye_at(tab: BrowserTab, x: F64, y: F64) -> Dye? {
  seen = color(tab, x, y)
  if seen.b > seen.r + 50 { return :indigo }
  if seen.r > seen.g + 50 and seen.r > 220 and seen.g < seen.b + 20 { return :madder }
  if seen.g > seen.b + 80 and seen.r > 220 { :weld } else { none }
}

// The fish's wires dam whatever is poured inside them. So the colors of its head and its tail can
// tell nine sheets apart.
type Fish = (Dye?, Dye?)

fn fish_in_hands(tab: BrowserTab) -> Fish { (dye_at(tab, 222, 276), dye_at(tab, 425, 272)) }

// The middle of the sheet that hangs from a peg.
fn below_peg(peg: Int) -> (F64, F64) {
  from_middle = F64(peg - 3)
  (320 + from_middle * 68.4, 99 - from_middle * from_middle * 0.45)
}

fn fish_on_peg(tab: BrowserTab, peg: Int) -> Fish {
  (x, y) = below_peg(peg)
  (dye_at(tab, x - 15, y), dye_at(tab, x + 15, y))
}

fn lift(tab: BrowserTab) {
  tab.click("Hold to the light")
  wait(70ms)
}

// Makes a first sheet that's blue all over.
fn open_with_blue_sheet() -> BrowserTab {
  tab = open()
  tab.type("Pulp", "Night sky")
  wait(6s)
  lift(tab)
  tab
}

// A click so soon after `lift` would be the second half of a double click.
fn return_to_vat(tab: BrowserTab) {
  tab.press("l")
  wait(1300ms)
}

// Makes a sheet that's only a fish, on a screen that's otherwise bare.
fn make_fish(tab: BrowserTab, head: Dye, tail: Dye) {
  return_to_vat(tab)
  tab.click("Pour {head.name}")
  press_at(tab, 220, 250, 1s)
  tab.click("Pour {tail.name}")
  press_at(tab, 430, 250, 1s)
  wait(3s)
  lift(tab)
}

fn take_down(tab: BrowserTab, peg: Int) {
  (x, y) = below_peg(peg)
  press_at(tab, x, y, 100ms)
  wait(1s)
}

test "each peg shows its own sheet, after the eighth has replaced the first" with test_tabs {
  set_time_limit(20m)
  made: List<(Dye, Dye)> = [
    (:indigo, :indigo),
    (:indigo, :madder),
    (:indigo, :weld),
    (:madder, :indigo),
    (:madder, :weld),
    (:weld, :indigo),
    (:weld, :madder),
    (:madder, :madder),
  ]

  tab = open_with_blue_sheet()
  for (head, tail) in made[1..7] { make_fish(tab, head, tail) }

  // The first is the last to be looked at, so its strands are the ones that were last laid out.
  wait(2s)
  take_down(tab, 0)
  draw(tab)
  expect status(tab).starts_with("Sheet 1: ") and fish_in_hands(tab) == (:indigo, :indigo)
  expect not is_bare_below_fish(tab)

  // The middle peg is wooden, and ends below the heading.
  expect is_wood(color(tab, 321, 80)) and not is_wood(color(tab, 321, 60))

  make_fish(tab, made[7].0, made[7].1)
  wait(2s)
  on_pegs = [8, 2, 3, 4, 5, 6, 7]
  for held, number in on_pegs {
    if held > 0 { take_down(tab, held) }

    // Partway along the line, every picture has to be sent to a new GPU.
    if held == 4 {
      tab.lose_gpu(missing_for: 100ms)
      wait(3s)
    }

    draw(tab)
    expect status(tab).starts_with("Sheet {number}: ") and is_bare_below_fish(tab)
    for peg, other in on_pegs {
      (head, tail) = made[other - 1]
      seen = if peg == held { fish_in_hands(tab) } else { fish_on_peg(tab, peg) }
      expect (held, peg, seen) == (held, peg, (head, tail))
      if peg == held { expect fish_on_peg(tab, peg) == (none, none) }
    }
  }
}

// Whether only the loft shows along the foot of the held sheet, with not so much as a strand.
fn is_bare_below_fish(tab: BrowserTab) -> Bool {
  List.filled_by(100, k => color(tab, 130 + F64(k), 385)).all(seen => seen.b < 110)
}

fn pour_a_dab(tab: BrowserTab) {
  return_to_vat(tab)
  tab.click("Pour madder")
  press_at(tab, 220, 250, 70ms)
}

// Most of a fast display's frames come between two steps.
test "a new sheet never shows the one that it replaced, even for a frame" with test_tabs {
  set_time_limit(20m)
  tab = open_with_blue_sheet()
  for _ in 2..=7 {
    pour_a_dab(tab)
    lift(tab)
  }

  pour_a_dab(tab)
  tab.set_frame_rate(500)
  wait(70ms)
  tab.set_gpu_drawing(true)
  tab.click("Hold to the light")

  // The first sheet was blue. Away from this one's dab there's the brown mesh, and then the loft.
  for _ in 0..12 {
    wait(2ms)
    mesh = color(tab, 200, 200)
    expect status(tab).starts_with("Sheet 8: ") and mesh.r > mesh.b
  }

  tab.set_gpu_drawing(false)
  tab.set_frame_rate(15)
  wait(2s)
  draw(tab)
  seen = color(tab, 200, 200)
  expect seen.r > seen.b + 50
}

// Pixels from all over the held sheet. They stop short of its ragged edge, where the loft shows.
fn sheet_pixels(tab: BrowserTab) -> List<TestColor> {
  List.filled_by(54 * 36, k => color(tab, 135 + F64(k % 54) * 7, 148 + F64(k / 54) * 7))
}

fn differences(a: [TestColor], b: [TestColor]) -> Int {
  List.filled_by(a.size, k => a[k] != b[k]).count(differs => differs)
}

// The two tabs run side by side, so their first sheets have the same mats, and sway together.
test "sheets with the same mats have the same pixels, whatever else was done" with test_tabs {
  set_time_limit(20m)
  (quiet, busy) = (open(), open())
  let_drain(quiet)

  // On a dry screen, none of this can move any fiber.
  busy.type("Pulp", "Ember")
  busy.type("Watermark", "Sun")
  for title in ["Wire", "Stir", "Tilt"] {
    busy.click(title)
    stroke(busy, (200, 220), (440, 280))
  }

  expect choices(busy) == ["Ember", "Your own"]
  for tab in [quiet, busy] { tab.click("Hold to the light") }
  wait(2s)
  (expected, seen) = sheet_pixels_in_both(quiet, busy)
  expect expected.any(pixel => pixel.b > pixel.r + 40) and expected.any(pixel => pixel.r > 220)
  expect differences(seen, expected) == 0

  // Another sheet is made in between, and lifted while it's wet.
  busy.click("Dip")
  wait(3s)
  busy.click("Hold to the light")
  wait(2s)
  (first, second) = sheet_pixels_in_both(quiet, busy)
  expect differences(second, first) > first.size * 9 / 10
  take_down(busy, 0)
  (kept, taken_down) = sheet_pixels_in_both(quiet, busy)
  expect differences(taken_down, kept) == 0
}

fn sheet_pixels_in_both(a: BrowserTab, b: BrowserTab) -> (List<TestColor>, List<TestColor>) {
  draw(a)
  draw_now(b)
  (sheet_pixels(a), sheet_pixels(b))
}

test "poured fiber shows against the light only once it has settled" with test_tabs {
  set_time_limit(20m)
  has_settled = each(false, true)
  tab = open_plain()
  wait(5s)
  tab.click("Pour madder")
  press_at(tab, 320, 250, 300ms)
  if has_settled { wait(8s) }
  hold_to_light(tab)
  row = List.filled_by(60, k => color(tab, 290 + F64(k), 270))
  redness = row.sum(seen => seen.r - seen.g) / row.size
  if has_settled { expect redness > 50 } else { expect redness < 15 }
}

fn light_at(tab: BrowserTab, x: F64, y: F64) -> Int { brightness(color(tab, x, y)) }

// The dimmest pixel within two of a place.
fn dimmest_near(tab: BrowserTab, x: F64, y: F64) -> Int {
  List.filled_by(25, k => light_at(tab, x + F64(k % 5 - 2), y + F64(k / 5 - 2))).min() else 0
}

test "holes are as bright as their paper in the hands, in a closer look and on the line"
    with test_tabs {
  set_time_limit(20m)
  tab = open(width: 960, height: 680)
  tab.type("Pulp", "Plain cotton")
  tab.type("Watermark", "No wires")
  let_drain(tab)
  tab.click("Drip")
  holes: List<(F64, F64)> = [(260, 460), (480, 340), (700, 200)]
  for (x, y) in holes { press_at(tab, x, y, 2s) }
  wait(6s)
  hold_to_light(tab)
  for (x, y) in holes {
    paper = max(light_at(tab, x - 30, y + 30), light_at(tab, x + 30, y + 30))
    expect paper > 180 and dimmest_near(tab, x, y + 30) >= paper
  }

  // These are on the sheet's rectangle, but outside its ragged edge.
  for x in [160.0, 800.0] { expect dimmest_near(tab, x, 420) < 130 }

  // The place that's pressed stays under the pointer, and all else is three times as far from it.
  point(tab, 260, 490)
  tab.pointer_down()
  wait(1s)
  draw(tab)
  tab.pointer_up()
  expect dimmest_near(tab, 260, 490) >= max(light_at(tab, 170, 490), light_at(tab, 350, 490))

  // On the first peg, the sheet's middle is at (169, 105), and a hole is three pixels wide.
  press(tab, "d")
  wait(3s)
  hold_to_light(tab)
  for (x, y) in holes {
    (near_x, near_y) = (169 + (x - 480) * 0.15, 105 + (y - 340) * 0.15)
    expect dimmest_near(tab, near_x, near_y) > 170
    expect List
      .filled_by(25, k => light_at(tab, near_x + F64(k % 5 - 2), near_y + F64(k / 5 - 2)))
      .has(255)
  }
}

type Making = lifted_at_once | dark_and_double | poured_ring

// A hole has the middle, and paper lies this many pixels away on each side.
data Hole { x: F64, y: F64, across: F64 = 24, down: F64 = 24 }

// Leaves a sheet on the screen, and says where its holes are. They lie in front of the sun, the
// window's bars and its darkest panes.
fn make_holes(tab: BrowserTab, making: Making) -> List<Hole> {
  var holes = [(163, 156), (241, 304), (320, 230), (399, 350), (480, 180)].map(((x, y)) => Hole {
    x: F64(x),
    y: F64(y),
  })

  match making {
    :lifted_at_once => {
      wait(1700ms)
      tab.click("Drip")
      for hole in holes { press_at(tab, hole.x, hole.y, 70ms) }
    }
    :dark_and_double => {
      tab.type("Pulp", "Night sky")
      wait(6s)
      press(tab, "d")
      let_drain(tab, within: 60s)
      tab.click("Drip")
      for hole in holes { press_at(tab, hole.x, hole.y, 2s) }
    }
    :poured_ring => {
      clear_screen(tab)
      press(tab, "6")
      point(tab, 440, 250)
      tab.pointer_down()
      for k in 0..=48 {
        angle = F64(k) / 48 * math.tau
        point(tab, 320 + angle.cos() * 120, 250 + angle.sin() * 90)
        wait(70ms)
      }

      tab.pointer_up()
      wait(5s)
      holes = [Hole { x: 290, y: 230, across: 130, down: 90 }]
    }
  }

  holes
}

test "however a sheet was made, and whatever is behind it, no hole is darker than its paper"
    with test_tabs {
  set_time_limit(20m)
  making = each(Making.lifted_at_once, Making.dark_and_double, Making.poured_ring)
  tab = open()
  tab.type("Watermark", "No wires")
  holes = make_holes(tab, making)
  hold_to_light(tab)
  for hole in holes {
    // The sheet is held a little lower than it lay.
    (x, y) = (hole.x, hole.y + 20)
    around = [(x - hole.across, y), (x + hole.across, y), (x, y - hole.down), (x, y + hole.down)]
    paper = around.map(((at_x, at_y)) => light_at(tab, at_x, at_y))
    expect paper.all(level => dimmest_near(tab, x, y) >= level)
  }

  // Paper that's thin all over hides the loft too, and a ring has no lit rectangle round it.
  if making is :lifted_at_once { expect sheet_pixels(tab).all(seen => brightness(seen) > 240) }
  if making is :poured_ring {
    corners: List<(F64, F64)> = [(125, 140), (515, 140), (125, 400), (515, 400)]
    expect corners.all(((x, y)) => light_at(tab, x, y) < 130)
  }
}
