// The fiber that moving water carries along with it.
import ./cell { Cell, dip_depth }
import ./fiber { Fiber }
import ./layout { Layout }
import ./measures
import ./screen { Screen }
import ./waves { Current }

// Has each cell pass its neighbors the water that crossed to them, and the fiber that was in it.
pub fn carry(edit screen: Screen, layout: Layout, currents: [Current]) {
  // These are all taken first, so that the order of the cells makes no difference.
  strengths = screen.cells.map(strength_of)
  width = layout.width
  for y in 0..layout.height - 1 {
    for at in y * width..(y + 1) * width - 1 {
      exchange(edit screen, strengths, at, at + 1, currents[at].crossed.x)
      exchange(edit screen, strengths, at, at + width, currents[at].crossed.y)
    }
  }
}

// The fiber that a dip's depth of this cell's water would hold.
fn strength_of(cell: Cell) -> Fiber {
  cell.floating.scaled(dip_depth * fiber.whole / max(cell.water, 100))
}

inline fn exchange(edit screen: Screen, strengths: [Fiber], a: Size, b: Size, crossed: F32) {
  water = measures.water_for(crossed.abs())
  if water == 0 { return }
  (from, to) = if crossed > 0 { (a, b) } else { (b, a) }
  carried = blend(strengths[from], strengths[to]).scaled(water * fiber.whole / dip_depth)
  screen.pass(from, to, water, carried)
}

// Water that always carried the mix of the cell it left would blur every color into mud within a
// few shakes. Leaning toward the mix of the cell ahead keeps streaks sharp.
inline fn blend(from: Fiber, to: Fiber) -> Fiber {
  Fiber {
    cotton: lean(from.cotton, to.cotton),
    indigo: lean(from.indigo, to.indigo),
    madder: lean(from.madder, to.madder),
    weld: lean(from.weld, to.weld),
  }
}

inline fn lean(from: Size, to: Size) -> Size { (from * 11 + min(to, from * 2) * 5) / 16 }
