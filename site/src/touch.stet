// The things that can be done to one spot on the screen.
import shading { Vec2, Vec4, smoothstep }
import ./fiber { whole }
import ./layout { Layout }
import ./measures
import ./screen { Screen }
import ./waves { Waves }

// `pour` has the amount of each color, and `stir` has a velocity in cells for each step.
pub type Touch = drop | pour(amounts: Vec4) | stir(velocity: Vec2)

fn Touch.radius(self) -> F32 {
  match self {
    :drop => 3.6
    :pour(_) => 4
    :stir(_) => 9
  }
}

pub fn Touch.apply(self, edit screen: Screen, edit waves: Waves, layout: Layout, place: Vec2) {
  // A current that had no water would wait for the next dip, and swirl that.
  claim every at, cell in screen.cells {
    cell.water > 0 or identical(waves.currents.get(at), old waves.currents.get(at))
  }

  for at in layout.cells_near(place, @radius()) {
    offset = layout.center_of(at) - place
    nearness = smoothstep(@radius(), @radius() * 0.2, offset.length())
    match self {
      :drop => {
        splash(edit screen, at, nearness)
        waves.drag_along(screen.cells, at, (offset + 0.5) * 0.3, nearness)
      }
      :pour(amounts) => screen.add(
        at,
        measures.water_for(nearness * 0.06),
        measures.fiber_for(amounts * (nearness * 0.075)),
      )
      :stir(velocity) => waves.drag_along(screen.cells, at, velocity, nearness * 0.4)
    }
  }
}

// A drop knocks the mat loose, and its water washes that outward. Early on, the thin spot fills
// again. Later it stays, as what papermakers call a tear.
fn splash(edit screen: Screen, at: Size, nearness: F32) {
  screen.loosen(at, (nearness * 0.92 * F32(whole)).to_int_clamped(0, whole))
  screen.add(at, measures.water_for(nearness * 0.5), fiber.Fiber {})
}
