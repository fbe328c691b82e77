// Where a sheet's fiber has got to, as the page reports it.
import ./cell { Cell }
import ./fiber { Dye }
import ./screen { Screen }

pub data Tally { floating: Size = 0, settled: Size = 0, spilled: Size = 0 }

// Each part is counted by itself, and none is worked out from the others.
pub fn Tally.of(screen: Screen) -> Tally {
  claim result.floating == screen.cells.sum(cell => cell.floating.units())
  claim result.settled == screen.cells.sum(cell => cell.mat.fiber.units())
  claim result.spilled == screen.spilled.units()
  claim result.floating + result.settled + result.spilled == screen.taken.units()

  var tally = Tally { spilled: screen.spilled.total() }
  for at, cell in screen.cells {
    invariant tally.floating + tally.settled
      == held(screen.cells[..at], :cotton)
        + held(screen.cells[..at], :indigo)
        + held(screen.cells[..at], :madder)
        + held(screen.cells[..at], :weld)

    tally.floating += cell.floating.total()
    tally.settled += cell.mat.fiber.total()
  }

  tally
}

spec fn held(cells: [Cell], dye: Dye) -> Int { cells.sum(cell => cell.holds(dye)) }

// The same in whole percentages. The running totals are rounded, and not the parts, so that they
// still add up.
pub fn Tally.in_percent(self) -> Tally {
  spec all = @floating + @settled + @spilled
  claim result.floating + result.settled + result.spilled == (if all == 0 { 0 } else { 100 })
  claim is_within_one(result.floating, @floating, all)
  claim is_within_one(result.settled, @settled, all)
  claim is_within_one(result.spilled, @spilled, all)

  total = @floating + @settled + @spilled
  if total == 0 { return Tally {} }
  floating = (@floating * 100 + total / 2) / total
  on_screen = ((@floating + @settled) * 100 + total / 2) / total
  Tally { floating, settled: on_screen - floating, spilled: 100 - on_screen }
}

// Whether a percentage is less than one from the truth. So nothing at all is always 0%.
spec fn is_within_one(percent: Int, part: Int, all: Int) -> Bool {
  all == 0 or (percent - 1) * all < part * 100 < (percent + 1) * all
}
