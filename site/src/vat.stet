// The vat, seen from above: dark water, with pulp turning slowly in it.
import shading { Rgb, Vec2, exp, noise, rgb, sin, smoothstep, vec2 }
import ./dyes
import ./frame
import ./layout { full }
import ./measures
import ./pose { Pose }
import ./pulp { Recipe }

const deep_water = rgb(0.004, 0.016, 0.021)

// `dripping` is how much water is falling from the mold, from 0 to 1.
pub data Vat { recipe: Recipe, time: F32, pose: Pose, dripping: F32 }

pub fn Vat.color_at(self, seen: Vec2) -> Rgb {
  place = seen + full.size() / 2
  slope = @slope_at(place)
  pulp = @recipe.at(place + slope * 5, @time)
  cloudiness = 0.035 + measures.total(pulp).powi(2) * 0.075
  body = deep_water + dyes.color_of(pulp) * rgb(0.62, 0.86, 0.9) * cloudiness
  sheen = rgb(0.05, 0.07, 0.08) * smoothstep(0.15, 0.9, slope.dot(vec2(-0.6, -0.8)))
  (body + sheen) * @light_at(seen + slope * 2)
}

// A slow swell, and the rings that spread from the mold as it drips.
fn Vat.slope_at(self, place: Vec2) -> Vec2 {
  drift = vec2(@time * 0.21, @time * 0.13)
  swell = vec2(noise(place * 0.05 + drift), noise(place * 0.06 - drift + 40)) - 0.5
  gap = frame.distance_to(place)
  rings = sin(gap * 0.8 - @time * 5 + swell.x * 9) * exp(gap.abs() * -0.055)
  outward = (place - full.size() / 2).normalize_or_zero()
  swell * 0.7 + outward * (rings * (@dripping * 0.45 + @pose.sunk))
}

// The mold casts a shadow, which draws in as it nears the water.
fn Vat.light_at(self, seen: Vec2) -> F32 {
  height = 1 - @pose.sunk
  gap = frame.distance_to(@pose.on_screen(seen - vec2(4, 6) * height))
  1 - smoothstep(7, -5, gap) * 0.78 * height
}
