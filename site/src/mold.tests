import shading { vec2, vec4 }

const small = Layout { width: 44, height: 32 }
const level = Vec2.zero()

fn cotton(amount: F32) -> Vec4 { vec4(amount, 0, 0, 0) }

fn dipped() -> Mold {
  var mold = Mold(small, 1)
  mold.scoop(_ => cotton(1))
  mold
}

fn Mold.run(edit self, steps: Int, tilt: Vec2) {
  for _ in 0..steps { @step(tilt) }
}

fn Mold.run_dry(edit self) {
  while @is_wet() { @step(level) }
}

fn Mold.depth(self, x: Int, y: Int) -> F32 {
  measures.depth_of(@screen.cells[small.index(x, y)].water)
}

fn Mold.thickness(self, x: Int, y: Int) -> F32 {
  measures.total(measures.amounts_of(@screen.cells[small.index(x, y)].mat.fiber))
}

test "a level screen drains to an even sheet, and spills nothing" {
  var mold = dipped()
  mold.run_dry()
  expect mold.screen.spilled.total() == 0
  expect mold.screen.cells.sum(cell => cell.mat.fiber.total()) == mold.screen.taken.total()
  expect mold.thickness(22, 16).is_near(mold.thickness(14, 12), 0.02)
  expect 0.9 < mold.thickness(22, 16) < 1.1
}

test "water runs downhill" {
  for (x, y) in [(1, 0), (-1, 0), (0, 1), (0, -1)] {
    var mold = dipped()
    mold.run(12, vec2(F32(x), F32(y)))
    expect mold.depth(22 + 7 * x, 16 + 7 * y) > mold.depth(22 - 7 * x, 16 - 7 * y) + 0.1
  }
}

test "a steep tilt spills fiber over the rim" {
  var mold = dipped()
  mold.run(200, vec2(1, 1))
  expect mold.screen.spilled.total() > 0
}

test "a hole in the mat mostly fills itself" {
  var mold = Mold(small, 1)
  for at in small.cells_near(vec2(22, 16), 40) {
    is_in_hole = (small.center_of(at) - vec2(22, 16)).length() < 3
    if not is_in_hole { mold.screen.add(at, 0, measures.fiber_for(cotton(0.5))) }
  }

  mold.step(level)
  expect mold.thickness(22, 16) == 0 and mold.thickness(14, 16) == 0.5

  // If every cell kept its own fiber, the hole would stay 0.5 thinner than the rest.
  mold.scoop(_ => cotton(1))
  mold.run_dry()
  expect 0 < mold.thickness(14, 16) - mold.thickness(22, 16) < 0.25
}

test "the sheet stops short of the frame, along a ragged line" {
  var mold = dipped()
  mold.run_dry()
  var shores = Set<Int>()
  for x in 8..36 {
    var y = 0
    while mold.thickness(x, y) < 0.1 { y += 1 }
    shores.add(y)
  }

  expect shores.size >= 2 and not shores.has(0)
}

test "the grain runs the way that the screen was shaken" {
  for (way, sign) in [(vec2(1, 0), 1), (vec2(0, 1), -1)] {
    var mold = dipped()
    for step in 0..300 { mold.step(way * (F32(step) * 0.2).sin() * 0.5) }
    mat = mold.screen.cells[small.index(22, 16)].mat
    expect mat.grain.x * sign > mat.fiber.total() / 5
  }
}
