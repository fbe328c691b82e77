// Where the cells are. Places on the screen are measured in cells, from its top left corner.
import shading { Vec2, vec2 }

pub type Side = Int where 1 <= it <= 1024

// The cells come in rows from the top.
pub data Layout { width: Side, height: Side }

// The screen that the page uses. Tests use smaller ones too.
pub const full = Layout { width: 168, height: 116 }

pub fn Layout.cell_count(self) -> Size { @width * @height }

pub fn Layout.size(self) -> Vec2 { vec2(F32(@width), F32(@height)) }

pub fn Layout.index(self, x: Int, y: Int) -> Size { y * @width + x }

pub fn Layout.center_of(self, at: Size) -> Vec2 {
  vec2(F32(at % @width) + 0.5, F32(at / @width) + 0.5)
}

// How far a place is inside the nearest edge.
pub fn Layout.inset(self, place: Vec2) -> F32 {
  nearest = place.min(@size() - place)
  min(nearest.x, nearest.y)
}

// The cells whose centers are within `radius` of a place, which may be off the screen.
pub fn Layout.cells_near(self, place: Vec2, radius: F32) -> List<Size> {
  (low, high) = (place - radius, place + radius + 1)
  var found = List<Size>()
  for y in low.y.to_int_clamped(0, @height)..high.y.to_int_clamped(0, @height) {
    for x in low.x.to_int_clamped(0, @width)..high.x.to_int_clamped(0, @width) {
      at = @index(x, y)
      if (@center_of(at) - place).length() <= radius { found.push(at) }
    }
  }

  found
}
