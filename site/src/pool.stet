// What's on the screen, seen from above: the mat, and the milky water that stands over it.
import shading { Rgb, Vec2, exp, rgb, saturate, smoothstep, vec2 }
import ./dyes
import ./field { Field }
import ./frame
import ./measures

// `water` holds the depth, the height of the floor and the velocity.
pub data Pool { floating: Field, water: Field, settled: Field, grain: Field }

pub fn Pool.new() -> Pool {
  Pool { floating: Field(), water: Field(), settled: Field(), grain: Field() }
}

pub fn Pool.color_at(self, place: Vec2, pixel: F32) -> Rgb {
  depth = @water.smooth_at(place).x
  (slope, bulge) = @surface_at(place)
  floor = @floor_at(place + slope * (depth * 14), pixel)

  // A crest gathers light as a lens does, and a trough spreads it.
  wetness = smoothstep(0, 0.06, depth)
  focus = 1 + shading.tanh(bulge * 22) * 0.22 * wetness
  lit_floor = floor * (rgb(0.75, 0.42, 0.36) * -depth).map(exp) * (1 - wetness * 0.16)
  floating = @floating.smooth_at(place)
  milk = dyes.color_of(floating) * rgb(0.8, 0.9, 0.94)
  body = lit_floor.mix(milk, 1 - exp(measures.total(floating) * -0.95))

  toward_window = shading.tanh(slope.dot(vec2(0.6, 0.8)) * 16) * wetness
  glint = smoothstep(0.4, 0.62, toward_window) * 0.13
  body * (focus * (1 + toward_window * 0.3)) + rgb(0.9, 0.97, 1) * glint
}

fn Pool.floor_at(self, place: Vec2, pixel: F32) -> Rgb {
  settled = @settled.smooth_at(place)
  cover = 1 - exp(measures.total(settled) * -2.3)
  frame.mesh_at(place, pixel).mix(dyes.color_of(settled) * 0.92, cover)
}

// The slope of the water's surface, and how far it stands above its surroundings.
fn Pool.surface_at(self, place: Vec2) -> (Vec2, F32) {
  level = @level_at(place)
  (right, left) = (@level_at(place + vec2(1, 0)), @level_at(place - vec2(1, 0)))
  (below, above) = (@level_at(place + vec2(0, 1)), @level_at(place - vec2(0, 1)))
  (vec2(right - left, below - above) / 2, level * 4 - (right + left + below + above))
}

fn Pool.level_at(self, place: Vec2) -> F32 {
  water = @water.at(place)
  water.x + water.y
}
