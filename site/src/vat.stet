// The vat, seen from above: dark water, with pulp turning slowly in it.
import shading { Camera2d, Rgb, Vec2, direction, exp, fract, noise, rgb, sin, smoothstep, vec2 }
import ./dyes
import ./frame
import ./layout { full }
import ./measures
import ./pose { Pose }
import ./pulp { Recipe }
import ./ripples
import ./strand { Strand, chance }

const deep_water = rgb(0.0, 0.016, 0.026)
const water_tint = rgb(0.45, 0.92, 1)

// `dripping` is how much water is falling from the mold, from 0 to 1.
pub data Vat { recipe: Recipe, time: F32, pose: Pose, dripping: F32 }

pub fn Vat.color_at(self, seen: Vec2) -> Rgb {
  place = seen + full.size() / 2
  slope = @slope_at(place)
  pulp = @recipe.at(place + slope * 2.5, @time)
  cloudiness = 0.008 + measures.total(pulp).powi(3) * 0.026
  dapple = 1 + ripples.caustics(place * 0.6 + slope * 2, @time * 0.4) * 0.5
  body = (deep_water + dyes.color_of(pulp) * water_tint * cloudiness) * dapple
  sheen = rgb(0.03, 0.055, 0.065) * smoothstep(0.2, 0.9, slope.dot(vec2(-0.6, -0.8)))
  (body + sheen) * @light_at(seen + slope * 2)
}

// The kth of the strands that drift in the part of the vat that's in view.
pub fn Vat.strand(self, k: Int, view: Camera2d) -> Strand {
  age = fract(@time / 14 + chance(k, 7))
  home = view.top_left + vec2(chance(k, 0), chance(k, 1)) * view.size
  current = direction(noise(home * 0.014) * 9)
  seen = home + current * (age * 16 - 8)
  place = seen + full.size() / 2
  Strand {
    at: seen + @slope_at(place) * 1.2,
    reach: current.rotate(direction(chance(k, 2) * 1.8 - 0.9)) * strand.half_length(chance(k, 3))
      * 1.3,
    dye: strand.pick_dye(@recipe.at(place, @time), chance(k, 4)),
    curl: chance(k, 5) * 40 + @time * 0.02,
    opacity: age * (1 - age) * 4 * (0.22 + chance(k, 6).powi(7) * 0.7),
  }
}

pub fn Vat.strand_color(self, adrift: Strand) -> Rgb {
  dyes.color_of(adrift.dye) * water_tint * (0.6 * @light_at(adrift.at))
}

// A slow swell, and the rings that spread from the mold as it drips.
fn Vat.slope_at(self, place: Vec2) -> Vec2 {
  swell = ripples.slope_at(place * 0.45, @time * 0.35)
  gap = frame.distance_to(place)
  rings = sin(gap * 0.8 - @time * 5 + swell.x * 2.5) * exp(gap.abs() * -0.055)
  outward = (place - full.size() / 2).normalize_or_zero()
  swell * 0.55 + outward * (rings * (@dripping * 0.5 + @pose.sunk))
}

// The mold casts a shadow, which draws in as it nears the water.
fn Vat.light_at(self, seen: Vec2) -> F32 {
  height = 1 - @pose.sunk
  gap = frame.distance_to(@pose.on_screen(seen - vec2(4, 6) * height))
  1 - smoothstep(7, -5, gap) * 0.78 * height
}
