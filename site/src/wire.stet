// A raised wire. The water over it is shallower and runs off it sooner, so less fiber settles
// there, and that's all that a watermark is.
import graphics as g
import shading { Quad, Rgba, Vec2, rgb, saturate, smoothstep, sqrt, vec2 }

// A wire stands this share of a dip's depth above the screen.
const height: F32 = 0.54

// It raises the floor for this many cells on each side.
pub const reach: F32 = 1.55

// One straight piece, between two places on the screen.
pub data Wire { from: Vec2, to: Vec2 }

// A wire that follows `path` as its argument goes from 0 to 1.
pub fn curve(pieces: u8, path: fn(F32) -> Vec2) -> List<Wire> {
  List.filled_by(pieces, k => Wire {
    from: path(F32(k) / F32(pieces)),
    to: path(F32(k + 1) / F32(pieces)),
  })
}

// The way from the nearest part of the wire to a place.
fn Wire.offset_to(self, place: Vec2) -> Vec2 {
  span = @to - @from
  along = saturate((place - @from).dot(span) / max(span.length_squared(), 0.0001))
  place - @from - span * along
}

pub fn Wire.height_at(self, place: Vec2) -> F32 {
  height * smoothstep(reach, 0.35, @offset_to(place).length())
}

// The part of it that's inside the rectangle with these corners.
pub fn Wire.within(self, low: Vec2, high: Vec2) -> Wire? {
  span = @to - @from
  across = try part_between(low.x, high.x, @from.x, span.x)
  down = try part_between(low.y, high.y, @from.y, span.y)
  (start, end) = (saturate(max(across.0, down.0)), saturate(min(across.1, down.1)))
  if start < end { Wire { from: @from + span * start, to: @from + span * end } } else { none }
}

// The least and the most of `span` that can be added to `from` for a number between two others.
fn part_between(low: F32, high: F32, from: F32, span: F32) -> (F32, F32)? {
  if span == 0 {
    return if low <= from <= high { (0, 1) } else { none }
  }

  (a, b) = ((low - from) / span, (high - from) / span)
  (min(a, b), max(a, b))
}

const radius: F32 = 0.5

pub fn Wire.quad(self) -> Quad { Quad.stroke(@from, @to, radius * 1.5) }

// Round copper, with a gleam on the side toward the window.
pub fn Wire.color_at(self, pixel: g.Fragment, pixel_size: F32) -> Rgba {
  side = @offset_to(pixel.position_2d()) / radius
  across = (@to - @from).normalize_or_zero().perpendicular()
  slope = across * side.dot(across)
  facing = saturate(sqrt(saturate(1 - slope.length_squared())) * 0.8 - slope.dot(vec2(0.4, 0.5)))
  copper = rgb(0.55, 0.2, 0.07) * (0.15 + facing) + rgb(1, 0.8, 0.55) * facing.powi(12) * 0.6
  edge = pixel_size / radius * 0.7
  copper.with_alpha(smoothstep(1 + edge, 1 - edge, side.length()))
}
