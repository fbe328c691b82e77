// The part of the scene that a window shows.
import shading { Camera2d, Vec2, vec2 }
import ./frame
import ./layout { full }

// A window's size, and how much of its top and its bottom the words and buttons take, in CSS
// pixels.
pub data Viewport { size: Vec2, header: F32 = 0, footer: F32 = 0 }

// The mold is in the middle, with room above and below for the controls.
pub fn for_viewport(viewport: Viewport) -> Camera2d {
  window = viewport.size
  room = (window - vec2(16, 150)).max(window * 0.6)
  needed = full.size() + frame.width * 2 + 8
  size = window * max(needed.x / room.x, needed.y / room.y)
  Camera2d { top_left: size * -0.5, size }
}
