fn wet_cell(mat: Size) -> Cell {
  Cell {
    water: dip_depth,
    floating: Fiber { cotton: 600_000, indigo: 300_000 },
    mat: Mat { fiber: Fiber { weld: mat } },
  }
}

fn water_lost(take cell: Cell) -> Int {
  before = cell.water
  cell.drain(Grain {})
  before - cell.water
}

test "a thick mat drains much more slowly than a bare screen" {
  bare = water_lost(wet_cell(0))
  thick = water_lost(wet_cell(sheet_thickness))
  expect bare > 3 * thick > 0
}

test "fiber settles in step with the water, and keeps its mix of colors" {
  var cell = wet_cell(0)
  while cell.water > dip_depth / 2 { cell.drain(Grain {}) }
  expect 290_000 < cell.mat.fiber.cotton < 310_000
  expect 145_000 < cell.mat.fiber.indigo < 155_000

  while cell.water > 0 { cell.drain(Grain {}) }
  expect cell == Cell { mat: Mat { fiber: Fiber { cotton: 600_000, indigo: 300_000 } } }
}
