// What's on the screen, seen from above: the mat, and the milky water that stands over it.
import graphics as g
import shading { Rgb, Vec2, exp, rgb, smoothstep, tanh, vec2 }
import ./dyes
import ./field { Field }
import ./frame
import ./layout { full }
import ./measures
import ./ripples

// `water` holds the depth, the height of the floor and the velocity. `overlay` is a picture of
// the wires and the settled strands.
pub data Pool { floating: Field, water: Field, settled: Field, overlay: g.Texture, time: F32 }

pub fn Pool.color_at(self, place: Vec2, pixel: F32) -> Rgb {
  water = @water.smooth_at(place)
  (depth, velocity) = (water.x, vec2(water.z, water.w))
  wetness = smoothstep(0, 0.08, depth)

  // The cells are too coarse for the smallest ripples, so those are painted on where water moves.
  (swell, bulge) = @surface_at(place)
  chop = min(0.5 + velocity.length() * 9, 1.3) * smoothstep(0, 0.45, depth)
  rippled = place - velocity * 45 + swell * 60
  slope = (swell * 24 + ripples.slope_at(rippled, @time) * (chop * 0.75)) * wetness

  floor = @floor_at(place + slope.map(tanh) * (min(depth, 1) * 0.9), pixel)

  // The water is clearer over a wire than it would really be, so that the figure can be seen.
  murk = 1 - smoothstep(0.1, 0.4, water.y) * 0.65
  seen_floor = floor * (rgb(1.5, 0.6, 0.4) * (-depth * murk)).map(exp) * (1 - wetness * 0.12)
  floating = @floating.smooth_at(place)
  milk = dyes.color_of(floating) * (rgb(0.4, 0.08, 0) * -depth).map(exp)
  body = seen_floor.mix(milk, 1 - exp(measures.total(floating) * murk * -0.8))

  // A crest gathers light as a lens does, and a trough spreads it.
  focus = tanh(bulge * 30) * 0.3 * wetness + ripples.caustics(rippled, @time) * chop * 0.5
  toward_window = tanh(slope.dot(vec2(0.6, 0.8)))
  glint = smoothstep(0.45, 0.95, toward_window) * smoothstep(0.15, 0.5, depth) * 0.34
  body * ((1 + focus) * (1 + toward_window * 0.36)) + rgb(0.9, 0.97, 1) * glint
}

fn Pool.floor_at(self, place: Vec2, pixel: F32) -> Rgb {
  settled = @settled.smooth_at(place)
  cover = 1 - exp(measures.total(settled).powi(2) * -1.5 - measures.total(settled) * 0.9)
  mat = frame.mesh_at(place, pixel).mix(dyes.color_of(settled) * 0.84, cover)
  overlay = @overlay.sample(place / full.size())
  mat * (1 - overlay.a) + overlay.rgb()
}

// The slope of the water's surface, and how far it stands above its surroundings.
fn Pool.surface_at(self, place: Vec2) -> (Vec2, F32) {
  level = @level_at(place)
  (right, left) = (@rise(place + vec2(1, 0), level), @rise(place - vec2(1, 0), level))
  (below, above) = (@rise(place + vec2(0, 1), level), @rise(place - vec2(0, 1), level))
  (vec2(right - left, below - above) / 2, -(right + left + below + above))
}

fn Pool.level_at(self, place: Vec2) -> F32 {
  water = @water.at(place)
  water.x + water.y
}

// How far the water at a place is above a level. Dry ground has no surface, and doesn't count.
fn Pool.rise(self, place: Vec2, level: F32) -> F32 {
  water = @water.at(place)
  (water.x + water.y - level) * smoothstep(0.03, 0.25, water.x)
}
