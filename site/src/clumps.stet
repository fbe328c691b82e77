// In still water, fibers tangle into clumps, which show as clouds in the sheet. Shaking keeps them
// apart, and that's why papermakers do it.
import shading { Vec2, noise, vec2 }
import ./fiber { whole }
import ./layout { Layout }
import ./screen { Screen }
import ./waves { Current }

// Clumping is slow, so each step sees to only one row in this many.
const turns = 4
const creep: F32 = 0.07

// Water that's as fast as this halves the clumping.
const tearing_speed: F32 = 0.03

// Fiber creeps toward the cells whose `pull` is highest.
pub type Clumps { layout: Layout, pull: List<F32>, turn: Size = 0 }

pub fn Clumps.new(layout: Layout, seed: u16) -> Clumps {
  origin = vec2(F32(seed % 100) * 13, 0)
  Clumps {
    layout,
    pull: List.filled_by(layout.cell_count(), at => pull_at(layout.center_of(at) + origin)),
  }
}

// Turning the noise hides its grid. Fiber has farther to go to a large clump, so those pull harder.
fn pull_at(place: Vec2) -> F32 {
  noise(place.rotate(vec2(0.07, 0.04))) * 1.5
    + noise(place.rotate(vec2(0.06, -0.17))) * 0.42
    + noise(place.rotate(vec2(0.33, 0.2))) * 0.09
}

pub fn Clumps.gather(edit self, edit screen: Screen, currents: [Current]) {
  claim screen.has_only_flowed(old screen) and screen.spilled == old screen.spilled
  claim every at, cell in old screen.cells { screen.cells[at].water == cell.water }

  @turn = (@turn + 1) % turns
  width = @layout.width
  for y in @turn..@layout.height - 1 by turns {
    for at in y * width..(y + 1) * width - 1 {
      calm = 1 / (1 + currents[at].velocity.length_squared() / (tearing_speed * tearing_speed))
      @tug(edit screen, at, at + 1, calm)
      @tug(edit screen, at, at + width, calm)
    }
  }
}

fn Clumps.tug(self, edit screen: Screen, a: Size, b: Size, calm: F32) {
  slope = @pull[b] - @pull[a]
  (from, to) = if slope > 0 { (a, b) } else { (b, a) }
  if screen.cells[to].water == 0 { return }
  share = (slope.abs() * calm * creep * F32(whole)).to_int_clamped(0, whole)
  screen.pass(from, to, 0, screen.cells[from].floating.scaled(share))
}
