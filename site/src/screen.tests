import ./fiber { whole }
import ./mat { Mat }

test "a cell passes on no more than it has" {
  var screen = Screen(2)
  screen.add(0, 10, Fiber { cotton: 5, madder: 7 })
  screen.pass(0, 1, 25, Fiber { cotton: 2, madder: 99, weld: 4 })
  expect screen.cells[0] == Cell { floating: Fiber { cotton: 3 } }
  expect screen.cells[1] == Cell { water: 10, floating: Fiber { cotton: 2, madder: 7 } }
}

test "a spill takes what was knocked loose, and leaves the rest of the mat" {
  var screen = Screen(1)
  screen.add(0, 0, Fiber { indigo: 100 })
  screen.drain(0, Grain {})
  screen.loosen(0, whole / 4)
  screen.spill(0)
  expect screen.cells[0] == Cell { mat: Mat { fiber: Fiber { indigo: 75 } } }
  expect screen.spilled == Fiber { indigo: 25 } and screen.taken == Fiber { indigo: 100 }
}
