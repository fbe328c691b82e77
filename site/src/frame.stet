// The mold's wooden frame, and the mesh that's stretched across it.
import shading { Rgb, Vec2, fract, noise, rgb, sin, smoothstep, step, vec2 }
import ./floor
import ./layout { full }

// The frame is this many cells wide.
pub const width: F32 = 7
const corner_radius: F32 = 2.5
const brass = rgb(0.62, 0.4, 0.12)

// The distance from a place to the outside of the frame, which is negative within it.
pub fn distance_to(place: Vec2) -> F32 {
  beyond = (place - full.size() / 2).abs() - (full.size() / 2 + width - corner_radius)
  beyond.max(Vec2.zero()).length() + min(max(beyond.x, beyond.y), 0) - corner_radius
}

// The frame is four mitered strips of mahogany, with a brass plate at each corner.
pub fn wood_at(place: Vec2) -> Rgb {
  from_middle = place - full.size() / 2
  beyond = from_middle.abs() - full.size() / 2
  is_side = beyond.x > beyond.y
  (along, across) = if is_side { (place.y + 300, place.x) } else { (place.x, place.y) }
  wander = noise(vec2(along * 0.025, across * 0.2)) * 5
  figure = noise(vec2(along * 0.03, across * 1.1 + wander)) * 0.65
    + noise(vec2(along * 0.3, across * 5)) * 0.35
  wood = rgb(0.075, 0.022, 0.009).mix(rgb(0.3, 0.115, 0.036), figure)
  miter = smoothstep(0, 0.25, (beyond.x - beyond.y).abs())
  surface = plated(wood * (0.5 + miter * 0.5), beyond)

  // Each strip is rounded, so one of its edges faces the window and the other faces away.
  over = max(beyond.x, beyond.y) / width * 2 - 1
  facing = shading.sign(if is_side { from_middle.x } else { from_middle.y }) * -over.powi(5)
  surface * (1 + facing * 0.75 - over.powi(8) * 0.3)
}

fn plated(wood: Rgb, beyond: Vec2) -> Rgb {
  (across, along) = (max(beyond.x, beyond.y), min(beyond.x, beyond.y))
  inside = min(2 - (across - width / 2).abs(), along + 9)
  rivet = min((vec2(across, along) - vec2(3.5, -6.5)).length(), (beyond - 3.5).length())
  dent = smoothstep(0.3, 0.1, (rivet - 0.75).abs()) * 0.6
  metal = brass * (0.45 + noise(beyond * 0.35) * 0.5) * (1 - dent)
  (wood * (1 - smoothstep(-0.5, 0, inside) * 0.6)).mix(metal, smoothstep(-0.08, 0.08, inside))
}

// Close wires run one way, and are tied to a rib every so often. `pixel` is the size of one, so
// that the wires can fade to their average where they'd shimmer.
pub fn mesh_at(place: Vec2, pixel: F32) -> Rgb {
  laid = 0.5 + sin(place.y * 6.5) * 0.5 * smoothstep(0.45, 0.2, pixel)
  chain = smoothstep(0.4, 0.15, floor.distance_to_rib(place))
  tarnish = 0.65 + noise(place * 0.06) * 0.5
  rgb(0.008, 0.013, 0.013).mix(rgb(0.13, 0.09, 0.04) * tarnish, max(laid * 0.7, chain))
}
