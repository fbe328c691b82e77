// Puts the vat and the mold together in one picture.
import shading { Camera2d, Rgb, Vec2, smoothstep, vec2 }
import ./frame
import ./layout { full }
import ./pool { Pool }
import ./vat { Vat }

// The part of the scene that a window shows. It leaves room above and below for the controls.
pub fn camera_for(window: Vec2) -> Camera2d {
  room = (window - vec2(16, 150)).max(window * 0.6)
  needed = full.size() + frame.width * 2 + 8
  size = window * max(needed.x / room.x, needed.y / room.y)
  Camera2d { top_left: size * -0.5, size }
}

// `pixel` is the size of one, in cells.
pub fn color_at(seen: Vec2, vat: Vat, pool: Pool, pixel: F32) -> Rgb {
  place = vat.pose.on_screen(seen)
  showing = smoothstep(pixel, -pixel, frame.distance_to(place)) * (1 - vat.pose.flooding(place))
  var color = shading.black
  if showing < 1 { color = vat.color_at(seen) }
  if showing > 0 { color = color.mix(mold_at(place, pool, pixel), showing) }
  color
}

fn mold_at(place: Vec2, pool: Pool, pixel: F32) -> Rgb {
  inset = full.inset(place)
  if inset < 0.8 { return frame.wood_at(place) }

  // The window is at the top left, so the frame shades the screen along those sides.
  shade = smoothstep(-1, 5, full.inset(place - vec2(0.8, 1.2)))
  pool.color_at(place, pixel) * (0.35 + shade * 0.65)
}
