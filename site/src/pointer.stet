// What the mouse, a pen or a finger has done, on its way from the page's events to the world's
// steps.
import shading { Vec2 }

pub type Pointer { at: Vec2 = Vec2.zero(), is_pressed: Bool = false, has_tapped: Bool = false }

pub fn Pointer.new() -> Pointer { Pointer {} }

pub fn Pointer.press(edit self, _id: Int, at: Vec2) {
  (@at, @is_pressed, @has_tapped) = (at, true, true)
}

pub fn Pointer.follow(edit self, _id: Int, at: Vec2) { @at = at }

pub fn Pointer.release(edit self, _id: Int) { @is_pressed = false }

// Where the next step finds it pressed, if anywhere.
pub fn Pointer.step(edit self) -> Vec2? {
  if replace(edit @has_tapped, false) or @is_pressed { @at } else { none }
}
