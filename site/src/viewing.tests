// These open the page, and look closely at sheets that are held to the light.
import test_tabs { BrowserTab, wait }
import ./helpers { brightness, color, draw, open, point }

// The mold has just come up with plain cotton, and has no wires, so little but its handling shows.
fn open_plain() -> BrowserTab {
  tab = open()
  tab.type("Pulp", "Plain cotton")
  tab.type("Watermark", "No wires")
  wait(1700ms)
  tab
}

// Rocks the mold for ten seconds, by dragging this far to each side of its middle in turn.
fn shake(tab: BrowserTab, x: F64, y: F64, strokes: Int) {
  point(tab, 320, 250)
  tab.pointer_down()
  for stroke in 0..strokes {
    if stroke % 2 == 0 { point(tab, 320 + x, 250 + y) } else { point(tab, 320 - x, 250 - y) }
    wait(10s / strokes)
  }

  tab.pointer_up()
}

fn hold_to_light(tab: BrowserTab) {
  tab.click("Hold to the light")
  wait(2s)
  draw(tab)
}

// How much the brightness changes from each square to the next, across the middle of the sheet and
// down it. A square is `side` pixels wide, and the answers are in tenths of a level.
data Contrast { across: Int, down: Int }

fn contrast(tab: BrowserTab, side: Int, squares: Int) -> Contrast {
  corner = F64(side * squares / 2)
  sums = List.filled_by(squares, row => List.filled_by(squares, column => {
    light_in(tab, 320 - corner + F64(column * side), 270 - corner + F64(row * side), side)
  }))

  var across = 0, down = 0
  for row in 1..squares {
    for column in 1..squares {
      across += (sums[row][column] - sums[row][column - 1]).abs()
      down += (sums[row][column] - sums[row - 1][column]).abs()
    }
  }

  pixels = ((squares - 1) * side).pow(2)
  Contrast { across: across * 10 / pixels, down: down * 10 / pixels }
}

fn light_in(tab: BrowserTab, x: F64, y: F64, side: Int) -> Int {
  List
    .filled_by(side * side, k => brightness(color(tab, x + F64(k % side), y + F64(k / side))))
    .sum()
}

// The brightness changes little along a strand, and sharply from one strand to the next.
test "the grain shows against the light, and runs the way that the sheet was shaken"
    with test_tabs {
  set_time_limit(20m)
  is_sideways = each(true, false)
  tab = open_plain()
  if is_sideways { shake(tab, 190, 0, strokes: 10) } else { shake(tab, 0, 140, strokes: 10) }
  hold_to_light(tab)
  seen = contrast(tab, side: 1, squares: 50)
  (along, against) = if is_sideways { (seen.across, seen.down) } else { (seen.down, seen.across) }
  expect against > along * 6 / 5 and against > 30
}

// These squares are large enough to average the strands away.
fn cloudiness(handle: fn(BrowserTab)) -> Int {
  tab = open_plain()
  handle(tab)
  hold_to_light(tab)
  seen = contrast(tab, side: 8, squares: 14)
  tab.close()
  seen.across + seen.down
}

test "clouds show against the light, and brisk shaking breaks them up" with test_tabs {
  set_time_limit(20m)
  still = cloudiness(_ => wait(10s))
  shaken = cloudiness(tab => shake(tab, 190, 0, strokes: 20))
  expect still > 55 and shaken < still * 3 / 4
}
