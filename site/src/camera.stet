// The part of the scene that a window shows.
import shading { Camera2d, Vec2, vec2 }
import ./frame
import ./layout { full }

// `window` is in CSS pixels. The mold is in the middle, with room above and below for the controls.
pub fn for_window(window: Vec2) -> Camera2d {
  room = (window - vec2(16, 150)).max(window * 0.6)
  needed = full.size() + frame.width * 2 + 8
  size = window * max(needed.x / room.x, needed.y / room.y)
  Camera2d { top_left: size * -0.5, size }
}
