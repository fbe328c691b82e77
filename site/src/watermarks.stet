// Figures that are already bent out of wire. They're laid out around (0, 0), in cells.
import math { tau }
import shading { Vec2, direction, sin, vec2 }
import ./layout { full }
import ./wire { Wire, curve }

pub table Watermark | title: Str {
  fish              | "Fish"
  fern              | "Fern"
  sun               | "Sun"
  boat              | "Boat"
  moon              | "Moon"
  moth              | "Moth"
  bare              | "No wires"
}

pub fn Watermark.wires(self) -> List<Wire> {
  figure = match self {
    :fish => fish()
    :fern => fern()
    :sun => sun()
    :boat => boat()
    :moon => moon()
    :moth => moth()
    :bare => List<Wire>()
  }

  figure.map(wire => Wire { from: wire.from + full.size() / 2, to: wire.to + full.size() / 2 })
}

fn fish() -> List<Wire> {
  var wires = bow((-48, 0), (-14, -40), (30, -2)) + bow((-48, 0), (-14, 36), (30, 3))
  wires += bow((30, -2), (38, -16), (52, -19)) + bow((30, 3), (38, 17), (52, 20))
  wires += bow((52, -19), (40, 0), (52, 20)) + bow((-29, -15), (-20, 0), (-29, 13))
  wires += bow((-14, -20), (-2, -38), (16, -29)) + bow((16, -29), (8, -23), (10, -15))
  wires += bow((-12, 18), (-6, 30), (7, 29)) + bow((7, 29), (1, 23), (3, 16))
  for (x, y) in [(-14, -8), (-14, 6), (-3, -1), (8, -1)] {
    wires += arc(vec2(F32(x) - 2, F32(y)), 5.5, -0.2, 0.2)
  }

  wires + circle(vec2(-35, -3), 1) + circle(vec2(-56, -13), 3) + circle(vec2(-52, -27), 4.5)
}

fn fern() -> List<Wire> {
  var wires = curve(40, stem_at)
  for k in 2..13 {
    along = F32(k) / 13
    base = stem_at(along)
    heading = (stem_at(along + 0.01) - base).normalize_or_zero()
    length = 31 * (1.1 - along) * min(0.45 + along * 2.2, 1)
    for side in [F32(-1), F32(1)] {
      wires += curve(
        8,
        t => base + heading.rotate(direction(side * (1.35 - t * 0.5))) * (t * length),
      )
    }
  }

  wires
}

fn stem_at(t: F32) -> Vec2 { vec2(t * 112 - 56, 30 - sin(t * 2.1) * 44) }

fn sun() -> List<Wire> {
  var wires = curve(90, t => direction(t * tau * 2.6) * (1 + t * 17))
  for k in 0..14 {
    (angle, length) = (F32(k) / 14 * tau, 18 - F32(k % 2) * 7)
    wires += curve(10, t => direction(angle + sin(t * tau) * 0.05) * (23 + t * length))
  }

  wires
}

fn boat() -> List<Wire> {
  var wires = bow((-36, 11), (0, 16), (38, 9)) + bow((-26, 23), (0, 26), (26, 23))
  wires += bow((-36, 11), (-33, 19), (-26, 23)) + bow((38, 9), (34, 19), (26, 23))
  wires += bow((0, 13), (0, -14), (0, -41)) + bow((0, -38), (27, -22), (30, 4))
  wires += bow((30, 4), (14, 1), (0, 6)) + bow((-5, -30), (-25, -16), (-32, 5))
  wires += bow((-32, 5), (-18, 1), (-6, 6)) + bow((-6, 6), (-11, -12), (-5, -30))
  wires += arc(vec2(-56, -24), 6, -0.4, -0.05) + arc(vec2(-45, -24), 6, -0.45, -0.1)
  wires + curve(70, t => vec2(t * 120 - 60, 34 + sin(t * tau * 6) * 2.4))
}

fn moon() -> List<Wire> {
  crescent = arc(vec2(-14, 0), 34, 0.125, 0.875) + arc(vec2(1, 0), 25.7, 0.193, 0.807)
  crescent + star(vec2(17, -1), 12) + star(vec2(47, -24), 8) + star(vec2(50, 22), 9)
}

fn star(center: Vec2, radius: F32) -> List<Wire> {
  curve(
    10,
    t => center + direction((t - 0.25) * tau) * (radius * (0.73 + (t * tau * 5).cos() * 0.27)),
  )
}

fn moth() -> List<Wire> {
  var half = bow((0, -16), (7, -6), (0, 24)) + bow((1, -17), (4, -33), (14, -35))
  half += bow((4, -8), (26, -36), (54, -28)) + bow((54, -28), (54, 0), (4, 3))
  half += bow((32, -2), (48, 20), (27, 35)) + bow((27, 35), (10, 30), (3, 8))
  half += circle(vec2(36, -17), 5) + circle(vec2(24, 17), 4)
  mirror = vec2(-1, 1)
  half + half.map(wire => Wire { from: wire.from * mirror, to: wire.to * mirror })
}

// A curve from `from` to `to`, which bends toward the point between them.
fn bow(from: (F32, F32), toward: (F32, F32), to: (F32, F32)) -> List<Wire> {
  (a, b, c) = (vec2(from.0, from.1), vec2(toward.0, toward.1), vec2(to.0, to.1))
  curve(16, t => a.mix(b, t).mix(b.mix(c, t), t))
}

// `from` and `to` are in turns, clockwise from the right.
fn arc(center: Vec2, radius: F32, from: F32, to: F32) -> List<Wire> {
  curve(32, t => center + direction(shading.mix(from, to, t) * tau) * radius)
}

fn circle(center: Vec2, radius: F32) -> List<Wire> { arc(center, radius, 0, 1) }
