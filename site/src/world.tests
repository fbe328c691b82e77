import shading { Vec2 }
import ./layout { Layout }

type Seconds = Int where 1 <= it <= 8
type Coordinate = Int where 0 <= it <= 20
type Pixels = Int where 600 <= it <= 700
type Happening = watch(Seconds) | press_at(Coordinate, Coordinate) | lift | resize(Pixels, Pixels)
type Happenings = List<Happening> where it.size <= 10

// `pointer` is in the window's pixels, and stays where it is when the window changes size.
test "whatever else moves, no piece of wire is longer than the pointer's own move" (
  happenings: Happenings,
) {
  set_time_limit(5m)
  var world = World { workshop: Workshop(Layout { width: 20, height: 20 }, 1) }
  var window = vec2(640, 640), pointer: Vec2? = none
  world.resize(Viewport { size: window })
  for happening in happenings {
    before = pointer
    match happening {
      :watch(seconds) => {
        for _ in 0..seconds * 60 { world.step(none) }
        pointer = none
        continue
      }
      :press_at(x, y) => {
        seen = vec2(F32(x), F32(y)) - layout.full.size() / 2
        pointer = (seen - world.view.top_left) / world.view.size * window
      }
      :lift => pointer = none
      :resize(width, height) => window = vec2(F32(width), F32(height))
    }

    world.resize(Viewport { size: window })
    (pixel, cells_per_pixel) = (pointer else Vec2.zero(), world.view.size.x / window.x)
    at = world.view.top_left + pixel * cells_per_pixel
    pieces = world.workshop.wires.size
    world.step(Hand { tool: :wire, at, is_pressed: pointer is not none })

    // A slow stroke lags by up to a cell, and a screen that's leveling out moves under the pointer.
    longest = (pixel - (before else pixel)).length() * cells_per_pixel * 1.1 + 3
    for wire in world.workshop.wires[pieces..] { expect (wire.to - wire.from).length() < longest }
  }
}
