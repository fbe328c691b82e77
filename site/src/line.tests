import ./tally { Tally }

fn line_of(count: Int) -> Line {
  var line = Line()
  for weight in 1..=count {
    label = Label { weight, evenness: 0, tally: Tally {} }
    line.add(Pulled { label, picture: [F32(weight)] })
  }

  line.run(Hand {})
  line
}

fn Line.run(edit self, hand: Hand) {
  for _ in 0..120 { @step(true, hand) }
}

test "the oldest sheets make way once the line is full" {
  line = line_of(9)
  expect line.sheets.map(sheet => sheet.number) == [8, 9, 3, 4, 5, 6, 7] and line.held == 1
  expect line.pictures.map(picture => picture[0]) == [8, 9, 3, 4, 5, 6, 7]
}

test "pressing a hanging sheet takes it down, and an empty peg does nothing" {
  var line = line_of(3)
  line.run(Hand { at: below_peg(5), is_pressed: true })
  expect line.sheets.map(sheet => sheet.hung) == [1, 1, 0]
  line.run(Hand { at: below_peg(1), is_pressed: true })
  expect line.sheets.map(sheet => sheet.hung) == [1, 0, 1]
}

test "a sheet that's brought closer keeps the pressed spot under the finger" {
  var line = line_of(1)
  line.run(Hand { at: held_at + vec2(20, 10), is_pressed: true })
  placed = line.place(0, Vec2.zero(), 0)
  expect placed.across == vec2(3, 0)
  expect placed.center + vec2(20, 10) * 3 == held_at + vec2(20, 10)
}
