import ./mold { Label }
import ./tally { Tally }

// No two of its numbers are alike, so none could stand in for another.
fn leaf(serial: Int) -> Leaf {
  picture = List.filled_by(full.cell_count() * numbers_per_cell, k => F32(k) / 7)
  label = Label { weight: 73, evenness: 84, tally: Tally { settled: 900, spilled: 100 } }
  Leaf { serial, sheet: Pulled { picture, label } }
}

test "a sheet reads back exactly, and a spoiled one doesn't read at all" {
  stored = leaf(5).to_bytes()
  expect Leaf.from_bytes(stored) == leaf(5)
  for at in [0, 9, stored.size / 2, stored.size - 9, stored.size - 1] {
    var spoiled = copy stored
    spoiled[at] ^= 1
    expect Leaf.from_bytes(spoiled) is none and Leaf.from_bytes(stored[..at]) is none
  }
}

test "a picture of another size is left out" {
  var small = leaf(1)
  small.sheet.picture.truncate(800)
  expect Leaf.from_bytes(small.to_bytes()) is none
}
