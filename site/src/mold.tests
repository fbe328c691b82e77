import shading { vec2, vec4 }

const small = Layout { width: 44, height: 32 }
const level = Vec2.zero()

fn cotton(amount: F32) -> Vec4 { vec4(amount, 0, 0, 0) }

fn dipped() -> Mold {
  var mold = Mold(small, 1)
  mold.scoop(_ => cotton(1))
  mold
}

fn Mold.run(edit self, steps: Int, tilt: Vec2) {
  for _ in 0..steps { @step(tilt) }
}

fn Mold.run_dry(edit self) {
  while @is_wet() { @step(level) }
}

fn Mold.depth(self, x: Int, y: Int) -> F32 {
  measures.depth_of(@screen.cells[small.index(x, y)].water)
}

fn Mold.thickness(self, x: Int, y: Int) -> F32 {
  measures.total(measures.amounts_of(@screen.cells[small.index(x, y)].mat.fiber))
}

test "a level screen keeps all of its fiber, about a sheet deep" {
  var mold = dipped()
  mold.run_dry()
  expect mold.screen.spilled.total() == 0
  expect mold.screen.cells.sum(cell => cell.mat.fiber.total()) == mold.screen.taken.total()
  middle = small.cells_near(vec2(22, 16), 9)
  mean = middle.sum(at => mold.screen.cells[at].mat.fiber.total()) / middle.size
  expect 900_000 < mean < 1_100_000
}

test "water runs downhill" {
  for (x, y) in [(1, 0), (-1, 0), (0, 1), (0, -1)] {
    var mold = dipped()
    mold.run(12, vec2(F32(x), F32(y)))
    expect mold.depth(22 + 7 * x, 16 + 7 * y) > mold.depth(22 - 7 * x, 16 - 7 * y) + 0.1
  }
}

test "a steep tilt spills fiber over the rim" {
  var mold = dipped()
  mold.run(200, vec2(1, 1))
  expect mold.screen.spilled.total() > 0
}

// Dips a screen that already has half a sheet on it, apart from a hole in the middle.
fn dipped_over_hole(radius: F32) -> Mold {
  var mold = Mold(small, 1)
  for at in 0..small.cell_count() {
    is_in_hole = (small.center_of(at) - vec2(22, 16)).length() < radius
    if not is_in_hole { mold.screen.add(at, 0, measures.fiber_for(cotton(0.5))) }
  }

  mold.step(level)
  mold.scoop(_ => cotton(1))
  mold.run_dry()
  mold
}

// If every cell kept its own fiber, the hole would stay 0.5 thinner.
test "a hole in the mat mostly fills itself" {
  expect 0 < dipped_over_hole(0).thickness(22, 16) - dipped_over_hole(3).thickness(22, 16) < 0.25
}

test "the sheet stops short of the frame, along a ragged line" {
  var mold = dipped()
  mold.run_dry()
  var shores = Set<Int>()
  for x in 8..36 {
    var y = 0
    while mold.thickness(x, y) < 0.1 { y += 1 }
    shores.add(y)
  }

  expect shores.size >= 2 and not shores.has(0)
}

test "the grain runs the way that the screen was shaken" {
  for (way, sign) in [(vec2(1, 0), 1), (vec2(0, 1), -1)] {
    var mold = dipped()
    for step in 0..300 { mold.step(way * (F32(step) * 0.2).sin() * 0.5) }
    mat = mold.screen.cells[small.index(22, 16)].mat
    expect mat.grain.x * sign > mat.fiber.total() / 5
  }
}

// The thickest place less the thinnest, away from the edges.
fn Mold.unevenness(self) -> F32 {
  var (thinnest, thickest) = (@thickness(22, 16), @thickness(22, 16))
  for y in 11..21 {
    for x in 12..32 {
      thinnest = min(thinnest, @thickness(x, y))
      thickest = max(thickest, @thickness(x, y))
    }
  }

  thickest - thinnest
}

test "a sheet that's left still is cloudier than one that's shaken" {
  var still = dipped(), shaken = dipped()
  still.run_dry()
  for step in 0..700 { shaken.step(shading.direction(F32(step) * 0.17) * 0.5) }
  shaken.run_dry()
  expect still.unevenness() > 0.2
  expect shaken.unevenness() < still.unevenness() / 2
}

test "a wire leaves a thin line, and the sheet beside it is no thinner" {
  var plain = dipped(), marked = Mold(small, 1)
  marked.add_wires([Wire { from: vec2(12, 16.5), to: vec2(32, 16.5) }])
  marked.scoop(_ => cotton(1))
  plain.run_dry()
  marked.run_dry()
  expect 0.2 < marked.thickness(25, 16) / plain.thickness(25, 16) < 0.7
  expect marked.thickness(25, 20) / plain.thickness(25, 20) > 0.95
}

test "fiber that's still floating when a sheet is pulled goes to the vat, and not into the picture" {
  var plain = dipped(), reddened = dipped()
  plain.run(200, level)
  reddened.run(200, level)
  reddened.touch(:pour(vec4(0, 0, 50, 0)), vec2(22, 16))
  reddened.add_wires([Wire { from: vec2(12, 16), to: vec2(32, 16) }])
  before = reddened.tally()
  pulled = reddened.pull_sheet()
  expect pulled.picture == plain.pull_sheet().picture
  expect pulled.label.tally == Tally { settled: before.settled, spilled: before.floating }
}
