test "thirds still come to a hundred" {
  thirds = Tally { floating: 7, settled: 7, spilled: 7 }
  expect thirds.in_percent() == Tally { floating: 33, settled: 34, spilled: 33 }
}

test "each percentage is within one of the truth" (floating: u32, settled: u32, spilled: u32) {
  total = Int(floating) + settled + spilled
  shown = Tally { floating, settled, spilled }.in_percent()
  expect (shown.floating * total - Int(floating) * 100).abs() <= total
  expect (shown.settled * total - Int(settled) * 100).abs() <= total
  expect (shown.spilled * total - Int(spilled) * 100).abs() <= total
}
