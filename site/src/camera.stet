// The part of the scene that a window shows.
import shading { Camera2d, Vec2, vec2 }
import ./frame
import ./layout { full }

// A window's size, and how much of its top and its bottom the words and buttons take, in CSS
// pixels.
pub data Viewport { size: Vec2, header: F32 = 0, footer: F32 = 0 }

// The line's pegs are this many cells above the middle of the mold, and the held sheet's foot is
// this many below it.
const above: F32 = 72
const below: F32 = 67

// The mold is in the middle, unless the picture has to move or shrink to clear the controls.
pub fn for_viewport(viewport: Viewport) -> Camera2d {
  window = viewport.size
  room = (window - vec2(16, 150)).max(window * 0.6)
  needed = full.size() + frame.width * 2 + 8

  // In a tiny window, the controls may leave no room at all.
  clear = max(window.y - viewport.header - viewport.footer, window.y * 0.1)
  cells_per_pixel = max(max(needed.x / room.x, needed.y / room.y), (above + below) / clear)
  size = window * cells_per_pixel
  highest = viewport.header * cells_per_pixel + above
  lowest = size.y - viewport.footer * cells_per_pixel - below
  Camera2d { top_left: -vec2(size.x / 2, min(max(size.y / 2, highest), lowest)), size }
}
