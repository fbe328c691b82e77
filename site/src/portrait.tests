import test_tabs { BrowserTab, TestColor, wait }
import ./helpers { brightness, color, draw, let_drain, open, press, press_at, save_picture }
import ./png_reader { Png }

fn row(png: Png, y: Int) -> List<TestColor> { List.filled_by(png.width, x => png.color(x, y)) }

fn column(png: Png, x: Int) -> List<TestColor> { List.filled_by(png.height, y => png.color(x, y)) }

// The first and the last pixel that have paper.
fn ends(pixels: [TestColor]) -> (Int, Int) {
  first = pixels.find_where(seen => brightness(seen) > 150) else panic("no paper")
  (first, pixels.find_last_where(seen => brightness(seen) > 150) else first)
}

// The sheet is Plain cotton, with a hole in its middle.
fn open_with_holed_sheet() -> BrowserTab {
  tab = open(width: 960, height: 680)
  tab.type("Pulp", "Plain cotton")
  tab.type("Watermark", "No wires")
  let_drain(tab)
  tab.click("Drip")
  press_at(tab, 480, 340, 2s)
  wait(6s)
  expect not tab.is_visible("Save picture")
  press(tab, "l")
  tab
}

test "a saved picture has the whole sheet on black, lit as it is in the hands" with test_tabs {
  set_time_limit(20m)
  tab = open_with_holed_sheet()

  // The sheet is still on its way to the light.
  png = Png.read(save_picture(tab))
  expect (png.width, png.height) == (1500, 1050)
  for edge in [row(png, 0), row(png, 1049), column(png, 0), column(png, 1499)] {
    expect edge.all(seen => seen == TestColor { a: 255 })
  }

  // It's level and nearly fills the picture, and its edges are ragged.
  tops = List.filled_by(26, k => ends(column(png, 125 + k * 50)))
  sides = List.filled_by(17, k => ends(row(png, 125 + k * 50)))
  expect tops.all(((top, foot)) => top < 90 and foot > 960) and Set.of(tops).size > 10
  expect sides.all(((left, right)) => left < 90 and right > 1410)

  around = [(680, 525), (820, 525), (750, 455), (750, 595)].map(((x, y)) => png.color(x, y))
  expect around.all(paper => 180 < brightness(paper) < brightness(png.color(750, 525)))

  // Only strands change the brightness this much from one pixel to the next.
  levels = row(png, 300)[200..1300].map(brightness)
  expect List.filled_by(1099, k => (levels[k + 1] - levels[k]).abs()).count(step => step > 5) > 100

  // It's lit as in the hands, where the middle of the sheet is at (480, 371).
  wait(2s)
  draw(tab)
  held = List.filled_by(500, k => color(tab, 230 + F64(k), 270))
  pictured = List.filled_by(1116, k => png.color(192 + k, 300))
  expect (held.sum(seen => seen.r) / 500 - pictured.sum(seen => seen.r) / 1116).abs() <= 2
  expect (held.sum(seen => seen.b) / 500 - pictured.sum(seen => seen.b) / 1116).abs() <= 2
}
