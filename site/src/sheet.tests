import ./fiber { Fiber }
import ./mat { Grain }

fn sheet_of(thicknesses: [Size]) -> Sheet {
  Sheet {
    mats: thicknesses.map(units => Mat { fiber: Fiber { cotton: units / 2, weld: units / 2 } }),
  }
}

test "weight and evenness leave out the bare margin" {
  sheet = sheet_of([0, 1_000_000, 1_450_000, 1_550_000, 2_000_000, 0])
  expect sheet.weight() == 120 and sheet.evenness() == 50
}

test "an empty sheet weighs nothing" {
  expect sheet_of([0, 0]).weight() == 0 and sheet_of([]).evenness() == 0
}

test "a few thin places don't count against the rest" {
  expect sheet_of([1_000_000, 20, 1_000_000, 1_050_000]).evenness() == 75
}

test "a snapshot has each cell's four colors, and then its grain as a share of its fiber" {
  fiber = Fiber { cotton: 1_000_000, indigo: 500_000, madder: 375_000, weld: 125_000 }
  sheet = Sheet { mats: [Mat {}, Mat { fiber, grain: Grain { x: 1_000_000, y: -500_000 } }] }
  expect sheet.snapshot() == [0, 0, 0, 0, 0, 0, 0, 0, 1, 0.5, 0.375, 0.125, 0.5, -0.25, 0, 0]
}
