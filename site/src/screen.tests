import ./fiber { whole }
import ./mat { Mat }

test "a cell passes on no more than it has" {
  var screen = Screen(2)
  screen.add(0, 10, Fiber { cotton: 5, madder: 7 })
  screen.pass(0, 1, 25, Fiber { cotton: 2, madder: 99, weld: 4 })
  expect screen.cells[0] == Cell { floating: Fiber { cotton: 3 } }
  expect screen.cells[1] == Cell { water: 10, floating: Fiber { cotton: 2, madder: 7 } }
}

test "a spill takes what was knocked loose, and leaves the rest of the mat" {
  var screen = Screen(1)
  screen.add(0, 0, Fiber { indigo: 100 })
  screen.drain(_ => Grain {})
  screen.loosen(0, whole / 4)
  screen.spill(0)
  expect screen.cells[0] == Cell { mat: Mat { fiber: Fiber { indigo: 75 } } }
  expect screen.spilled == Fiber { indigo: 25 } and screen.taken == Fiber { indigo: 100 }
}

// By hand, a bare cell loses 1 + 3,000,000 × 450 / 450,000, and the thick one has 1,450,000 there.
test "a thick cell loses less water than a bare one, and each lays its fiber its own way" {
  var screen = Screen(2)
  screen.add(1, 0, Fiber { weld: 1_000_000 })
  screen.drain(_ => Grain {})
  for at in 0..2 { screen.add(at, 1_000_000, Fiber { cotton: 65_536 }) }
  screen.drain(at => if at == 0 { Grain { x: whole } } else { Grain { y: -whole } })
  expect screen.cells.map(cell => 1_000_000 - cell.water) == [3001, 932]
  expect screen.cells.map(cell => cell.mat.grain) == [Grain { x: 196 }, Grain { y: -61 }]
}
