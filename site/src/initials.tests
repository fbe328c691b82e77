import test_tabs { BrowserTab, becomes_true, css, wait }
import ./helpers {
  account, brightness, choices, clear_screen, color, draw, hint, is_copper, let_drain, open, pick,
  press, reload, save_picture, status, stroke, wired,
}
import ./layout { full }
import ./png_reader { Png }

expect from_typed("j. r-9é m x") == "JRM"
expect from_typed("@[`\{ßıÉＡ4 \n") == "" and from_typed("azAZ") == "AZA"

test "the box keeps the first three letters of any text, as capitals" (pieces: List<Char>) {
  (small, capitals) = ("abcdefghijklmnopqrstuvwxyz", "ABCDEFGHIJKLMNOPQRSTUVWXYZ")
  var letters = List<Text>()
  for piece in pieces {
    for k in 0..26 {
      if piece == Char(small[k]) or piece == Char(capitals[k]) { letters.push(capitals[k..k + 1]) }
    }
  }

  expect from_typed(pieces.map(piece => "{piece}").join(""))
    == letters[..min(letters.size, 3)].join("")
}

// The top left and the bottom right corner of some wires.
fn bounds(pieces: [Wire]) -> (Vec2, Vec2) {
  var low = pieces[0].from, high = pieces[0].from
  for wire in pieces {
    (low, high) = (low.min(wire.from.min(wire.to)), high.max(wire.from.max(wire.to)))
  }

  (low, high)
}

test "initials lie in the lower right corner, well inside the deckle, and about a tenth as high" {
  letter = Char(u8(each(65..=90)))
  (low, high) = bounds(wires("{letter}".repeat(each(1, 3)), full))
  expect low.x > 100 and low.y > 90 and 12 < full.inset(high) < 14
  expect 9.5 < high.y - low.y < 12
}

// The alphabet again, in two rows of letters that are five dots by seven.
const dotted = """
  .###. ####. .###. ####. ##### ##### .###. #...# ##### ....# #...# #.... #...#
  .#.#. #...# #...# #...# #.... #.... #...# #...# ..#.. ....# #..#. #.... #...#
  .#.#. #...# #.... #...# #.... #.... #.... #...# ..#.. ....# #.#.. #.... ##.##
  .#.#. ####. #.... #...# ####. ####. #.... ##### ..#.. ....# ###.. #.... ##.##
  ##### #...# #.... #...# #.... #.... #..## #...# ..#.. #...# #..#. #.... #.#.#
  #...# #...# #...# #...# #.... #.... #...# #...# ..#.. #...# #..#. #.... #.#.#
  #...# ####. .###. ####. ##### #.... .#### #...# ##### .###. #...# ##### #...#
  #...# .###. ####. .###. ####. .###. ##### #...# #...# #...# #...# #...# #####
  ##..# #...# #...# #...# #...# #...# ..#.. #...# #...# #.#.# .#.#. .#.#. ...#.
  ##..# #...# #...# #...# #...# #.... ..#.. #...# .#.#. #.#.# .#.#. .#.#. ...#.
  #.#.# #...# ####. #...# ####. .###. ..#.. #...# .#.#. #.#.# ..#.. ..#.. ..#..
  #..## #...# #.... #.#.# #..#. ....# ..#.. #...# .#.#. ##.## .#.#. ..#.. .#...
  #..## #...# #.... #..#. #..#. #...# ..#.. #...# ..#.. .#.#. .#.#. ..#.. .#...
  #...# .###. #.... .##.# #...# .###. ..#.. .###. ..#.. .#.#. #...# ..#.. #####
  """

// The letter whose dots best follow the light between these corners.
fn read_letter(low: Vec2, high: Vec2, light_at: fn(Vec2) -> F32) -> Char {
  lights =
    List.filled_by(35, k => light_at(low + (high - low) * vec2(F32(k % 5) / 4, F32(k / 5) / 6)))
  (mean, rows) = (lights.sum() / 35, dotted.lines())
  likenesses = List.filled_by(26, letter => {
    var likeness: F32 = 0, dots: F32 = 0
    for k, light in lights {
      if rows[letter / 13 * 7 + k / 5][letter % 13 * 6 + k % 5] != '#' { continue }
      (likeness, dots) = (likeness + light - mean, dots + 1)
    }

    likeness / (dots * (35 - dots)).sqrt()
  })

  best = likenesses.max() else panic("no letters")
  Char(u8(65 + (likenesses.find(best) else panic("no best"))))
}

// The wires of each letter.
fn letters_of(initials: Initials) -> List<List<Wire>> {
  List.filled_by(initials.size, k => {
    after = wires(initials[k + 1..], full)
    wires(initials[k..], full).filter(wire => not after.has(wire))
  })
}

// What can be read in the places where these initials' letters would be.
fn read(expected: Initials, light_at: fn(Vec2) -> F32) -> Text {
  letters_of(expected)
    .map(bounds)
    .map(((low, high)) => "{read_letter(low, high, light_at)}")
    .join("")
}

const alphabet: List<Initials> = [
  "ABC", "DEF", "GHI", "JKL", "MNO", "PQR", "STU", "VWX", "YZ", "WWW",
]

test "every letter is bent to its own shape, and they run from left to right" {
  for initials in alphabet {
    laid = wires(initials, full)
    expect read(initials, place => laid.map(wire => wire.height_at(place)).max() else 0) == initials
    expect bounds(laid).0.x < bounds(wires(initials[1..], full)).0.x - 8
  }
}

// How much brighter each letter's lines are than the paper in and round it.
fn contrasts(initials: Initials, light_at: fn(Vec2) -> F32) -> List<F32> {
  letters_of(initials).map(pieces => {
    (low, high) = bounds(pieces)
    var on_wire = List<F32>(), off_wire = List<F32>()
    for k in 0..49 {
      place = low + (high - low) * vec2(F32(k % 7) - 0.6, F32(k / 7) - 0.6) / 4.8
      if pieces.all(wire => wire.height_at(place) == 0) { off_wire.push(light_at(place)) }
      piece = pieces[k * pieces.size / 49]
      on_wire.push(light_at(piece.from.mix(piece.to, F32(k % 7) / 6)))
    }

    on_wire.sum() / 49 - off_wire.sum() / F32(off_wire.size)
  })
}

// At 960 by 680, a cell is 3.84 pixels wide.
fn at_vat(place: Vec2) -> (F64, F64) {
  pixel = vec2(480, 340) + (place - full.size() / 2) * 3.84
  (F64(pixel.x), F64(pixel.y))
}

// The sheet is held eight cells lower than it lay.
fn in_hands(tab: BrowserTab, place: Vec2) -> F32 {
  (x, y) = at_vat(place + vec2(0, 8))
  F32(brightness(color(tab, x, y)))
}

fn in_picture(png: Png, place: Vec2) -> F32 {
  pixel = vec2(750, 525) + (place - full.size() / 2) * (1500.0 / 175)
  F32(brightness(png.color(pixel.x.to_int_clamped(0, 1499), pixel.y.to_int_clamped(0, 1049))))
}

fn expect_signed(initials: Initials, light_at: fn(Vec2) -> F32) {
  expect read(initials, light_at) == initials
  expect contrasts(initials, light_at).all(contrast => contrast > 20)
}

fn sign(tab: BrowserTab, typed: Str) {
  tab.type("Initials", typed)
  press(tab, "enter")
}

fn make_drained_sheet(tab: BrowserTab) {
  press(tab, "d")
  let_drain(tab)
  press(tab, "l")
  wait(1500ms)
  draw(tab)
}

fn has_fish(tab: BrowserTab) -> Bool {
  in_hands(tab, vec2(70, 76.8)) > in_hands(tab, vec2(70, 80)) + 20
}

test "with an empty box the first sheet is as it was, and the next has the initials that I type"
    with test_tabs {
  set_time_limit(20m)
  tab = open(width: 960, height: 680)
  let_drain(tab)
  press(tab, "l")
  wait(1500ms)
  expect status(tab) == "Sheet 1: 71 g/m², 55% even" and account(tab) == [0, 98, 2]
  expect hint(tab) == "Press the sheet to look closer."

  press(tab, "l")
  sign(tab, "dlf")
  wait(1300ms)
  stems = letters_of("DLF").map(pieces => at_vat(bounds(pieces).0 + vec2(0, 7.5)))
  expect wired(tab, stems) == [true, true, true]

  make_drained_sheet(tab)
  expect has_fish(tab)
  expect hint(tab) == "Press the sheet to look closer, or take another from the line."
  expect_signed("DLF", place => in_hands(tab, place))
  png = Png.read(save_picture(tab))
  expect_signed("DLF", place => in_picture(png, place))
}

test "every letter can be read in a drained sheet" with test_tabs {
  set_time_limit(60m)
  tab = open(width: 960, height: 680)
  clear_screen(tab)
  for initials in alphabet {
    sign(tab, initials)
    make_drained_sheet(tab)
    expect_signed(initials, place => in_hands(tab, place))
  }
}

test "with No wires a sheet still has its initials, until they're deleted" with test_tabs {
  set_time_limit(20m)
  tab = open(width: 960, height: 680)
  clear_screen(tab)
  tab.paste("Initials", "j. r-9é m x")
  tab.type("Pulp", "Plain cotton")
  tab.type("Watermark", "No wires")
  tab.focus("Dip")
  make_drained_sheet(tab)
  expect_signed("JRM", place => in_hands(tab, place))

  press(tab, "l")
  tab.focus("Initials")
  for key in ["end", "backspace", "backspace", "backspace", "enter"] { tab.press(key) }
  make_drained_sheet(tab)
  expect contrasts("JRM", place => in_hands(tab, place)).all(contrast => contrast < 8)
}

fn light_along(tab: BrowserTab, y: F64) -> Int {
  List.filled_by(14, k => brightness(color(tab, 415 + F64(k) * 10, y))).sum() / 14
}

test "Your own comes back with the initials that are in the box, and not those it was drawn with"
    with test_tabs {
  set_time_limit(20m)
  tab = open(width: 960, height: 680)
  clear_screen(tab)
  sign(tab, "ab")
  tab.type("Pulp", "Plain cotton")
  tab.type("Watermark", "No wires")
  tab.click("Wire")
  stroke(tab, (400, 400), (560, 400))
  sign(tab, "c")
  for title in ["Fern", "No wires", "Your own"] { pick(tab, title) }
  make_drained_sheet(tab)
  expect in_hands(tab, vec2(84, 73.6)) > in_hands(tab, vec2(84, 78)) + 15

  // The sheet is held 31 pixels lower than it lay.
  expect light_along(tab, 431) > max(light_along(tab, 411), light_along(tab, 451)) + 15
  expect_signed("C", place => in_hands(tab, place))

  // The B was where the C is, and the C would read as a B if both were there.
  expect contrasts("AB", place => in_hands(tab, place))[0] < 8
}

test "after a reload, the apprentice signs each sheet and leaves the box alone" with test_tabs {
  set_time_limit(20m)
  tab = open(width: 960, height: 680)
  clear_screen(tab)
  sign(tab, "ab")
  tab.reload()
  tab.set_gpu_drawing(false)
  tab.set_frame_rate(15)
  wait(200ms)
  expect tab.value("Initials") == "AB" and choices(tab)[1] == "Fish"
  expect tab.count(css("option", text: "Your own")) == 0
  for number in 1..=2 {
    expect becomes_true(60s, () => status(tab).starts_with("Sheet {number}: "))
    wait(2s)
    draw(tab)
    expect_signed("AB", place => in_hands(tab, place))
    expect tab.value("Initials") == "AB"
  }
}

test "the initials and the drawing that an earlier page stored come back" with test_tabs {
  set_time_limit(20m)
  tab = open(width: 960, height: 680)
  tab.store(:local, "initials", "JRM")
  tab.store(:local, "drawing", "gY+loQJhCrgVgout+LLhNwaoQuGaDmhCgout+LLhGAGoQuGaDmhCqhrg9g==")
  reload(tab)
  expect (tab.value("Initials"), choices(tab)[1]) == ("JRM", "Fish")
  clear_screen(tab)
  pick(tab, "Your own")
  expect wired(tab, [(480, 340)]) == [true]
  expect read("JRM", place => if has_copper(tab, place) { 1 } else { 0 }) == "JRM"

  // Every figure crosses some of these columns of cells.
  (low, high) = bounds(wires("JRM", full))
  for x in 4..168 by 10 {
    for y in 4..112 {
      place = vec2(F32(x), F32(y))
      is_in_corner = place.x > low.x - 2 and low.y - 2 < place.y < high.y + 2
      if not is_in_corner and (place - full.size() / 2).length() > 2 {
        expect (x, y, has_copper(tab, place)) == (x, y, false)
      }
    }
  }
}

fn has_copper(tab: BrowserTab, place: Vec2) -> Bool {
  (x, y) = at_vat(place)
  is_copper(color(tab, x, y))
}
