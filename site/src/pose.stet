// How the mold is held. Places in the scene are measured in cells, from the middle of the mold.
import shading { Vec2, vec2 }
import ./layout { full }

// `tilt` points downhill, and `sunk` runs from 0 in the air to 1 under the water.
pub data Pose { tilt: Vec2 = Vec2.zero(), sunk: F32 = 0 }

// The low side of a tilted mold is farther from the eye, and so looks smaller.
const perspective: F32 = 0.00055
const sway: F32 = 4

fn Pose.distance(self) -> F32 { 1 + @sunk * 0.07 }

// Where a place on the screen is seen.
pub fn Pose.in_scene(self, place: Vec2) -> Vec2 {
  offset = place - full.size() / 2
  offset / (@distance() + offset.dot(@tilt) * perspective) + @tilt * sway
}

// The reverse of `in_scene`.
pub fn Pose.on_screen(self, seen: Vec2) -> Vec2 {
  offset = seen - @tilt * sway
  offset * (@distance() / max(1 - offset.dot(@tilt) * perspective, 0.5)) + full.size() / 2
}

// How much of the vat's water covers a place on the mold, from 0 to 1.
pub fn Pose.flooding(self, place: Vec2) -> F32 {
  depth = @sunk * (2.2 + (place - full.size() / 2).dot(@tilt) * 0.026) - 0.8

  // Even at the bottom of a dip, the mold shows dimly through the water.
  shading.smoothstep(0, 0.12, depth) * 0.45 + shading.saturate(depth) * 0.5
}
