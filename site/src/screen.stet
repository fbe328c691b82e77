// The screen's cells, and the account of every unit of fiber that has left the vat for them. Other
// modules can change a Screen only through these methods, so its rule holds whatever they ask for.
import ./cell { Cell }
import ./fiber { Dye, Fiber, Share }
import ./mat { Grain }

pub type Screen {
  pub readonly cells: List<Cell>,
  pub readonly taken: Fiber = Fiber {},
  pub readonly spilled: Fiber = Fiber {},
}
  // Every unit of each color is floating, settled or spilled back into the vat.
  claim every dye: Dye {
    @cells.sum(cell => cell.holds(dye)) + @spilled.of(dye) == @taken.of(dye)
  }

pub fn Screen.new(cell_count: Size) -> Screen {
  claim result.cells.size == cell_count and result.taken == Fiber {}
  claim every cell in result.cells { cell == Cell {} }

  Screen { cells: List.filled(cell_count, Cell {}) }
}

// Whether every cell but these is as it was.
spec fn differ_only_at(cells: [Cell], before: [Cell], changed: [Size]) -> Bool {
  cells.size == before.size and every at, cell in before { changed.has(at) or cells[at] == cell }
}

// Whether it's the same fiber from the vat, with the same part of it settled in the same places.
pub spec fn Screen.has_only_flowed(self, before: Screen) -> Bool {
  @taken == before.taken
    and @cells.size == before.cells.size
    and every at, cell in before.cells { @cells[at].mat == cell.mat }
}

// Adds water and fiber from the vat. This is the only way that fiber gets onto the screen.
pub fn Screen.add(edit self, at: Size, water: Size, fiber: Fiber) {
  require at < @cells.size
  claim @taken == (old @taken).plus(fiber) and @spilled == old @spilled
  claim @cells[at].floating == (old @cells[at].floating).plus(fiber)
  claim @cells[at].water == old @cells[at].water + water and @cells[at].mat == old @cells[at].mat
  claim differ_only_at(@cells, old @cells, [at])

  @cells[at].water += water
  @cells[at].floating = @cells[at].floating.plus(fiber)
  @taken = @taken.plus(fiber)
}

// Passes water and floating fiber sideways. A cell that's asked for more than it has gives it all.
pub fn Screen.pass(edit self, from: Size, to: Size, water: Size, fiber: Fiber) {
  require from < @cells.size and to < @cells.size
  claim @taken == old @taken and @spilled == old @spilled
  claim @cells.sum(cell => cell.water) == (old @cells).sum(cell => cell.water)
  claim every at, cell in old @cells { @cells[at].mat == cell.mat }
  claim differ_only_at(@cells, old @cells, [from, to])

  // The account then says that the other cell gets just what this one loses.
  claim if from != to {
    @cells[from].water == max(old @cells[from].water - water, 0) and every dye: Dye {
      @cells[from].floating.of(dye) == max((old @cells[from].floating).of(dye) - fiber.of(dye), 0)
    }
  }

  moved_water = min(water, @cells[from].water)
  moved_fiber = @cells[from].floating.remove(fiber)
  @cells[from].water -= moved_water
  @cells[to].water += moved_water
  @cells[to].floating = @cells[to].floating.plus(moved_fiber)
}

// Drains the whole screen for a step. There's no way to drain one cell, so none can get ahead.
pub fn Screen.drain(edit self, lean_at: fn(Size) -> Grain) {
  claim @taken == old @taken and @spilled == old @spilled
  claim @cells.size == old @cells.size

  // Each cell loses one step's water, keeps its fiber, and takes none from its mat.
  claim every at, was in old @cells {
    @cells[at].water == was.water - cell.outflow(was.water, was.mat.fiber.units())
  }

  claim every at, was in old @cells {
    every dye: Dye {
      @cells[at].holds(dye) == was.holds(dye)
        and @cells[at].mat.fiber.of(dye) >= was.mat.fiber.of(dye)
    }
  }

  // Water marks a mat only by the fiber that it leaves, and it leaves it all as it dries.
  claim every at, was in old @cells {
    if @cells[at].mat.fiber == was.mat.fiber { @cells[at].mat == was.mat }
  }

  claim every at, was in old @cells {
    if @cells[at].water == 0 {
      @cells[at].floating == Fiber {}
    } else {
      @cells[at].water < was.water
    }
  }

  // Of two cells with the same depth of water, the one with the thicker mat is left with no less.
  claim every a, thin in old @cells {
    every b, thick in old @cells {
      if thin.water == thick.water and thin.mat.fiber.units() <= thick.mat.fiber.units() {
        @cells[b].water >= @cells[a].water
      }
    }
  }

  for at, edit cell in @cells { cell.drain(lean_at(at)) }
}

// Knocks a share of a cell's mat back into the water.
pub fn Screen.loosen(edit self, at: Size, share: Share) {
  require at < @cells.size
  claim @taken == old @taken and @spilled == old @spilled
  claim @cells[at].water == old @cells[at].water
  claim every dye: Dye {
    @cells[at].floating.of(dye) - (old @cells[at].floating).of(dye)
      == (old @cells[at].mat.fiber).of(dye) * share / fiber.whole
  }

  claim differ_only_at(@cells, old @cells, [at])

  edit cell = @cells[at]
  cell.floating = cell.floating.plus(cell.mat.remove(share))
}

// Tips a cell's water into the vat, with the fiber that floats in it.
pub fn Screen.spill(edit self, at: Size) {
  require at < @cells.size
  claim @taken == old @taken and @spilled == (old @spilled).plus(old @cells[at].floating)
  claim @cells[at] == Cell { mat: old @cells[at].mat }
  claim differ_only_at(@cells, old @cells, [at])

  @spilled = @spilled.plus(@cells[at].floating)
  @cells[at].water = 0
  @cells[at].floating = Fiber {}
}
