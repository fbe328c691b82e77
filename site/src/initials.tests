import ./layout { full }

expect from_typed("j. r-9é m x") == "JRM"
expect from_typed("@[`\{ßıÉＡ4 \n") == "" and from_typed("azAZ") == "AZA"

test "the box keeps the first three letters of any text, as capitals" (pieces: List<Char>) {
  (small, capitals) = ("abcdefghijklmnopqrstuvwxyz", "ABCDEFGHIJKLMNOPQRSTUVWXYZ")
  var letters = List<Text>()
  for piece in pieces {
    for k in 0..26 {
      if piece == Char(small[k]) or piece == Char(capitals[k]) { letters.push(capitals[k..k + 1]) }
    }
  }

  expect from_typed(pieces.map(piece => "{piece}").join(""))
    == letters[..min(letters.size, 3)].join("")
}

// The top left and the bottom right corner of some wires.
fn bounds(pieces: [Wire]) -> (Vec2, Vec2) {
  var low = pieces[0].from, high = pieces[0].from
  for wire in pieces {
    (low, high) = (low.min(wire.from.min(wire.to)), high.max(wire.from.max(wire.to)))
  }

  (low, high)
}

test "initials lie in the lower right corner, well inside the deckle, and about a tenth as high" {
  letter = Char(u8(each(65..=90)))
  (low, high) = bounds(wires("{letter}".repeat(each(1, 3)), full))
  expect low.x > 100 and low.y > 90 and 12 < full.inset(high) < 14
  expect 9.5 < high.y - low.y < 12
}

// The alphabet again, in two rows of letters that are five dots by seven.
const dotted = """
  .###. ####. .###. ####. ##### ##### .###. #...# ##### ....# #...# #.... #...#
  .#.#. #...# #...# #...# #.... #.... #...# #...# ..#.. ....# #..#. #.... ##.##
  .#.#. #...# #.... #...# #.... #.... #.... #...# ..#.. ....# #.#.. #.... ##.##
  .#.#. ####. #.... #...# ####. ####. #.... ##### ..#.. ....# ###.. #.... #.#.#
  ##### #...# #.... #...# #.... #.... #..## #...# ..#.. #...# #..#. #.... #.#.#
  #...# #...# #...# #...# #.... #.... #...# #...# ..#.. #...# #..#. #.... #.#.#
  #...# ####. .###. ####. ##### #.... .#### #...# ##### .###. #...# ##### #...#
  #...# .###. ####. .###. ####. .###. ##### #...# #...# #...# #...# #...# #####
  ##..# #...# #...# #...# #...# #...# ..#.. #...# #...# #.#.# .#.#. .#.#. ...#.
  ##..# #...# #...# #...# #...# #.... ..#.. #...# .#.#. #.#.# .#.#. .#.#. ...#.
  #.#.# #...# ####. #...# ####. .###. ..#.. #...# .#.#. #.#.# ..#.. ..#.. ..#..
  #..## #...# #.... #.#.# #..#. ....# ..#.. #...# .#.#. ##.## .#.#. ..#.. .#...
  #..## #...# #.... #..#. #..#. #...# ..#.. #...# ..#.. .#.#. .#.#. ..#.. .#...
  #...# .###. #.... .##.# #...# .###. ..#.. .###. ..#.. .#.#. #...# ..#.. #####
  """

// The letter whose dots best follow the light between these corners.
fn read_letter(low: Vec2, high: Vec2, light_at: fn(Vec2) -> F32) -> Char {
  lights =
    List.filled_by(35, k => light_at(low + (high - low) * vec2(F32(k % 5) / 4, F32(k / 5) / 6)))
  (mean, rows) = (lights.sum() / 35, dotted.lines())
  likenesses = List.filled_by(26, letter => {
    var likeness: F32 = 0, dots: F32 = 0
    for k, light in lights {
      if rows[letter / 13 * 7 + k / 5][letter % 13 * 6 + k % 5] != '#' { continue }
      (likeness, dots) = (likeness + light - mean, dots + 1)
    }

    likeness / (dots * (35 - dots)).sqrt()
  })

  best = likenesses.max() else panic("no letters")
  Char(u8(65 + (likenesses.find(best) else panic("no best"))))
}

// What can be read in the places where these initials' letters would be.
fn read(expected: Initials, light_at: fn(Vec2) -> F32) -> Text {
  var seen = ""
  for k in 0..expected.size {
    (from_here, after) = (wires(expected[k..], full), wires(expected[k + 1..], full))
    (low, high) = bounds(from_here.filter(wire => not after.has(wire)))
    seen.push_char(read_letter(low, high, light_at))
  }

  seen
}

const alphabet: List<Initials> = [
  "ABC", "DEF", "GHI", "JKL", "MNO", "PQR", "STU", "VWX", "YZ", "WWW",
]

test "every letter is bent to its own shape, and they run from left to right" {
  for initials in alphabet {
    laid = wires(initials, full)
    expect read(initials, place => laid.map(wire => wire.height_at(place)).max() else 0) == initials
    expect bounds(laid).0.x < bounds(wires(initials[1..], full)).0.x - 8
  }
}
