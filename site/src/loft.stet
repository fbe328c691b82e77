// The loft where sheets are held up and dried. It has one window, with a low sun in the trees.
import shading {
  Rgb, Vec2, direction, exp, floor, fract, noise, random, rgb, sin, smoothstep, vec2,
}
import ./line

const wall = rgb(0.006, 0.004, 0.004)
const pane = vec2(62, 58)

// `seen` is measured from the sun. The eye is on the paper, so all of this is out of focus.
pub fn color_at(seen: Vec2, time: F32) -> Rgb {
  glare = exp((seen * vec2(0.74, 1.05)).length() * -0.034)
  outside = outdoors(seen, time) + rgb(5, 3.3, 1.6) * glare.powi(2)
  cord = smoothstep(0.4, 0.15, (seen.y - line.cord_at(seen.x)).abs())
  wall.mix(outside, glass_at(seen)).mix(rgb(0.25, 0.17, 0.09), cord)
    + rgb(1, 0.46, 0.14) * (glare.pow(1.25) * beams(seen, time))
}

fn outdoors(seen: Vec2, time: F32) -> Rgb {
  sky = rgb(0.04, 0.014, 0.008).mix(rgb(0.006, 0.011, 0.03), smoothstep(60, -60, seen.y))
  glimmer = gaps(seen / 21, time) + gaps(seen.rotate(direction(0.9)) / 13 + 40, time) * 0.6
  sky + rgb(0.26, 0.13, 0.035) * (glimmer * exp(seen.length() * -0.014))
}

// Each gap between the leaves blurs into a disc, which comes and goes in the breeze.
fn gaps(at: Vec2, time: F32) -> F32 {
  tile = at.map(floor)
  seed = (tile.x * 3 + tile.y * 411).to_int_clamped(-999_999, 999_999)
  middle = tile + 0.5 + (vec2(random(seed), random(seed + 1)) - 0.5) * 0.36
  opening = max(sin(time * 0.5 + random(seed + 2) * 60), 0)
  smoothstep(0.31, 0.25, (at - middle).length()) * opening * opening
}

// This is 1 on the glass, and 0 on the bars and the wall.
fn glass_at(seen: Vec2) -> F32 {
  from_bar = ((seen / pane).map(fract) - 0.5).abs() * pane
  within = pane * vec2(2.5, 2.5) - seen.abs()
  smoothstep(0.4, 3.6, min(min(from_bar.x, from_bar.y), min(within.x, within.y)))
}

fn beams(seen: Vec2, time: F32) -> F32 {
  heading = seen.normalize_or_zero()
  0.2 + noise(heading * 5 + direction(time * 0.05) * 3) * noise(heading * 13 + 20) * 2.2
}
