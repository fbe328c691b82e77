// A papermaker's initials, and the wire that they're bent from.
import math { tau }
import shading { Vec2, direction, mix, vec2 }
import ./layout { Layout }
import ./wire { Wire, curve }

const most_letters = 3

pub type Initials = Text where it.size <= most_letters and it.bytes.all(c => c is 'A'..='Z')

// What the box keeps of some text.
pub fn from_typed(typed: Str) -> Initials {
  var kept = ""
  for c in typed.upper_ascii().bytes {
    if c is 'A'..='Z' and kept.size < most_letters { kept.push(c) }
  }

  kept
}

// These are in cells. A wire along the middle of a row of cells leaves the sharpest line, and this
// margin is past the reach of the most worn deckle.
const height: F32 = 10
const gap: F32 = 5
const margin: F32 = 12.5

// They end in the screen's lower right corner, however many there are.
pub fn wires(initials: Initials, layout: Layout) -> List<Wire> {
  claim if initials.is_empty() { result.is_empty() }

  var laid = List<Wire>(), corner = layout.size() - vec2(margin, margin + height)
  for letter in reverse initials.bytes {
    pieces = bend(letter)
    corner.x -= width_of(pieces)
    laid += pieces.map(wire => Wire { from: wire.from + corner, to: wire.to + corner })
    corner.x -= gap
  }

  laid
}

fn width_of(pieces: [Wire]) -> F32 {
  (pieces.map(wire => max(wire.from.x, wire.to.x)).max() else panic("a letter has wire")).round()
}

// A letter's top left corner is at (0, 0). They're wide and open, since each wire leaves a line
// that's more than two cells thick.
table bend(letter: u8) -> List<Wire> {
  'A'  => path([(0, 10), (5, 0), (10, 10)]) + path([(1.5, 7), (8.5, 7)])
  'B'  => stem() + bowl(0, 5, 7) + bowl(5, 10, 8)
  'C'  => oval((5, 5), (5, 5), 0.12, 0.88)
  'D'  => stem() + bowl(0, 10, 8)
  'E'  => path([(7, 0), (0, 0), (0, 10), (7, 10)]) + path([(0, 5), (6, 5)])
  'F'  => path([(7, 0), (0, 0), (0, 10)]) + path([(0, 5), (6, 5)])
  'G'  => oval((5, 5), (5, 5), 0.1, 0.86) + path([(5.5, 6), (9, 6), (9, 9.5)])
  'H'  => stem() + path([(0, 5), (8, 5)]) + path([(8, 0), (8, 10)])
  'I'  => path([(0, 0), (4, 0)]) + path([(2, 0), (2, 10)]) + path([(0, 10), (4, 10)])
  'J'  => path([(6, 0), (6, 7)]) + oval((3, 7), (3, 3), 0, 0.5)
  'K'  => stem() + path([(7.5, 0), (0, 6.5)]) + path([(3, 4), (8, 10)])
  'L'  => path([(0, 0), (0, 10), (7, 10)])
  'M'  => path([(0, 10), (0, 0), (6, 7.5), (12, 0), (12, 10)])
  'N'  => path([(0, 10), (0, 0), (9, 10), (9, 0)])
  'O'  => oval((5, 5), (5, 5), 0, 1)
  'P'  => stem() + bowl(0, 6, 7)
  'Q'  => oval((5, 5), (5, 5), 0, 1) + path([(5.5, 6), (11, 10.4)])
  'R'  => stem() + bowl(0, 5, 7) + path([(3.5, 5), (8, 10)])
  'S'  => oval((3.5, 2.5), (3.5, 2.5), 0.25, 0.9) + oval((3.5, 7.5), (3.5, 2.5), -0.25, 0.4)
  'T'  => path([(0, 0), (8, 0)]) + path([(4, 0), (4, 10)])
  'U'  => path([(0, 0), (0, 6)]) + oval((4, 6), (4, 4), 0, 0.5) + path([(8, 0), (8, 6)])
  'V'  => path([(0, 0), (4.5, 10), (9, 0)])
  'W'  => path([(0, 0), (3.5, 10), (7.5, 1), (11.5, 10), (15, 0)])
  'X'  => path([(0, 0), (8, 10)]) + path([(8, 0), (0, 10)])
  'Y'  => path([(0, 0), (4, 5.5), (8, 0)]) + path([(4, 5.5), (4, 10)])
  'Z'  => path([(0, 0), (8, 0), (0, 10), (8, 10)])
  else => panic("initials are capitals")
}

fn stem() -> List<Wire> { path([(0, 0), (0, height)]) }

// The round part of a B, a D, a P or an R, which leaves the stem and comes back to it.
fn bowl(top: F32, bottom: F32, width: F32) -> List<Wire> {
  radius = (bottom - top) / 2
  turn = width - radius
  path([(0, top), (turn, top)])
    + oval((turn, top + radius), (radius, radius), -0.25, 0.25)
    + path([(turn, bottom), (0, bottom)])
}

// Straight pieces, from each corner to the next.
fn path(corners: [(F32, F32)]) -> List<Wire> {
  places = corners.map(((x, y)) => vec2(x, y))
  List.filled_by(places.size - 1, k => Wire { from: places[k], to: places[k + 1] })
}

// `from` and `to` are in turns, clockwise from the right.
fn oval(center: (F32, F32), radii: (F32, F32), from: F32, to: F32) -> List<Wire> {
  (middle, reach) = (vec2(center.0, center.1), vec2(radii.0, radii.1))
  curve(20, t => middle + direction(mix(from, to, t) * tau) * reach)
}
