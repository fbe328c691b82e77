// The screen's cells, and the account of every unit of fiber that has left the vat for them. Other
// modules can change a Screen only through these methods, so its rule holds whatever they ask for.
import ./cell { Cell }
import ./fiber { Dye, Fiber, Share }
import ./mat { Grain }

pub type Screen {
  pub readonly cells: List<Cell>,
  pub readonly taken: Fiber = Fiber {},
  pub readonly spilled: Fiber = Fiber {},
}
  // Every unit of each color is floating, settled or spilled back into the vat.
  claim every dye: Dye {
    @cells.sum(cell => cell.holds(dye)) + @spilled.of(dye) == @taken.of(dye)
  }

pub fn Screen.new(cell_count: Size) -> Screen {
  claim result.cells.size == cell_count and result.taken == Fiber {}
  claim every cell in result.cells { cell == Cell {} }

  Screen { cells: List.filled(cell_count, Cell {}) }
}

// Whether every cell but these is as it was.
spec fn differ_only_at(cells: [Cell], before: [Cell], changed: [Size]) -> Bool {
  cells.size == before.size and every at, cell in before { changed.has(at) or cells[at] == cell }
}

// Adds water and fiber from the vat. This is the only way that fiber gets onto the screen.
pub fn Screen.add(edit self, at: Size, water: Size, fiber: Fiber) {
  require at < @cells.size
  claim @taken == (old @taken).plus(fiber) and @spilled == old @spilled
  claim @cells[at].floating == (old @cells[at].floating).plus(fiber)
  claim @cells[at].water == old @cells[at].water + water and @cells[at].mat == old @cells[at].mat
  claim differ_only_at(@cells, old @cells, [at])

  @cells[at].water += water
  @cells[at].floating = @cells[at].floating.plus(fiber)
  @taken = @taken.plus(fiber)
}

// Passes water and floating fiber sideways. A cell that's asked for more than it has gives it all.
pub fn Screen.pass(edit self, from: Size, to: Size, water: Size, fiber: Fiber) {
  require from < @cells.size and to < @cells.size
  claim @taken == old @taken and @spilled == old @spilled
  claim @cells.sum(cell => cell.water) == (old @cells).sum(cell => cell.water)
  claim every at, cell in old @cells { @cells[at].mat == cell.mat }
  claim differ_only_at(@cells, old @cells, [from, to])

  // The account then says that the other cell gets just what this one loses.
  claim if from != to {
    @cells[from].water == max(old @cells[from].water - water, 0) and every dye: Dye {
      @cells[from].floating.of(dye) == max((old @cells[from].floating).of(dye) - fiber.of(dye), 0)
    }
  }

  moved_water = min(water, @cells[from].water)
  moved_fiber = @cells[from].floating.remove(fiber)
  @cells[from].water -= moved_water
  @cells[to].water += moved_water
  @cells[to].floating = @cells[to].floating.plus(moved_fiber)
}

pub fn Screen.drain(edit self, at: Size, lean: Grain) {
  require at < @cells.size
  claim @taken == old @taken and @spilled == old @spilled
  claim @cells[at].water
    == old @cells[at].water - cell.outflow(old @cells[at].water, old @cells[at].mat.fiber.units())
  claim differ_only_at(@cells, old @cells, [at])

  @cells[at].drain(lean)
}

// Knocks a share of a cell's mat back into the water.
pub fn Screen.loosen(edit self, at: Size, share: Share) {
  require at < @cells.size
  claim @taken == old @taken and @spilled == old @spilled
  claim @cells[at].water == old @cells[at].water
  claim every dye: Dye {
    @cells[at].floating.of(dye) - (old @cells[at].floating).of(dye)
      == (old @cells[at].mat.fiber).of(dye) * share / fiber.whole
  }

  claim differ_only_at(@cells, old @cells, [at])

  edit cell = @cells[at]
  cell.floating = cell.floating.plus(cell.mat.remove(share))
}

// Tips a cell's water into the vat, with the fiber that floats in it.
pub fn Screen.spill(edit self, at: Size) {
  require at < @cells.size
  claim @taken == old @taken and @spilled == (old @spilled).plus(old @cells[at].floating)
  claim @cells[at] == Cell { mat: old @cells[at].mat }
  claim differ_only_at(@cells, old @cells, [at])

  @spilled = @spilled.plus(@cells[at].floating)
  @cells[at].water = 0
  @cells[at].floating = Fiber {}
}
