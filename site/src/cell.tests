fn wet_cell(mat: Size) -> Cell {
  Cell {
    water: dip_depth,
    floating: Fiber { cotton: 600_000, indigo: 300_000 },
    settled: Fiber { weld: mat },
  }
}

fn water_lost(take cell: Cell) -> Int {
  before = cell.water
  cell.drain()
  before - cell.water
}

test "a thick mat drains much more slowly than a bare screen" {
  bare = water_lost(wet_cell(0))
  thick = water_lost(wet_cell(sheet_thickness))
  expect bare > 3 * thick > 0
}

test "fiber settles in step with the water, and keeps its mix of colors" {
  var cell = wet_cell(0)
  while cell.water > dip_depth / 2 { cell.drain() }
  expect 290_000 < cell.settled.cotton < 310_000
  expect 145_000 < cell.settled.indigo < 155_000

  while cell.water > 0 { cell.drain() }
  expect cell == Cell { settled: Fiber { cotton: 600_000, indigo: 300_000 } }
}
