// The fiber that moving water carries along with it.
import ./cell { Cell, dip_depth }
import ./fiber { Fiber }
import ./layout { Layout }
import ./mat { Grain }
import ./measures
import ./screen { Screen }
import ./waves { Current }

// Has each cell pass its neighbors the water that crossed to them, and the fiber that was in it.
pub fn carry(edit screen: Screen, layout: Layout, currents: [Current]) {
  claim screen.has_only_flowed(old screen) and screen.spilled == old screen.spilled
  claim screen.cells.sum(cell => cell.water) == (old screen.cells).sum(cell => cell.water)

  // These are all taken first, so that the order of the cells makes no difference.
  strengths = screen.cells.map(strength_of)
  width = layout.width
  for y in 0..layout.height - 1 {
    for at in y * width..(y + 1) * width - 1 {
      exchange(edit screen, strengths, at, at + 1, currents[at].crossed.x)
      exchange(edit screen, strengths, at, at + width, currents[at].crossed.y)
    }
  }
}

// The fiber that a dip's depth of this cell's water would hold.
fn strength_of(cell: Cell) -> Fiber {
  cell.floating.scaled(dip_depth * fiber.whole / max(cell.water, 100))
}

inline fn exchange(edit screen: Screen, strengths: [Fiber], a: Size, b: Size, crossed: F32) {
  water = measures.water_for(crossed.abs())
  if water == 0 { return }
  (from, to) = if crossed > 0 { (a, b) } else { (b, a) }
  carried = blend(strengths[from], strengths[to]).scaled(water * fiber.whole / dip_depth)
  screen.pass(from, to, water, carried)
}

// Water that always carried the mix of the cell it left would blur every color into mud within a
// few shakes. Leaning toward the mix of the cell ahead keeps streaks sharp.
inline fn blend(from: Fiber, to: Fiber) -> Fiber {
  Fiber {
    cotton: weigh(from.cotton, to.cotton),
    indigo: weigh(from.indigo, to.indigo),
    madder: weigh(from.madder, to.madder),
    weld: weigh(from.weld, to.weld),
  }
}

inline fn weigh(from: Size, to: Size) -> Size { (from * 11 + min(to, from * 2) * 5) / 16 }

// Strands line up with the current, and the faster it runs, the more of them do.
pub inline fn lean_in(current: Current) -> Grain {
  velocity = current.velocity
  doubled = velocity.rotate(velocity) * (F32(fiber.whole) / (velocity.length_squared() + 0.0012))
  Grain {
    x: doubled.x.to_int_clamped(-fiber.whole, fiber.whole),
    y: doubled.y.to_int_clamped(-fiber.whole, fiber.whole),
  }
}
