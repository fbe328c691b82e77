// Two layers of four numbers for each cell, on their way from the mold's Wasm to the GPU. They go
// as one flat list, which crosses far faster than a list of records.
import shading { Vec4, vec4 }

pub const numbers_per_cell = 8

pub type Snapshot = List<F32>

pub inline fn of(cell_count: Size, layers_at: fn(Size) -> (Vec4, Vec4)) -> Snapshot {
  var numbers = List.filled(cell_count * numbers_per_cell, F32(0))
  for at in 0..cell_count {
    (first, second) = layers_at(at)
    put(edit numbers, at * numbers_per_cell, first)
    put(edit numbers, at * numbers_per_cell + 4, second)
  }

  numbers
}

pub fn layers(numbers: [F32], at: Size) -> (Vec4, Vec4) {
  cell = numbers[at * numbers_per_cell..]
  (vec4(cell[0], cell[1], cell[2], cell[3]), vec4(cell[4], cell[5], cell[6], cell[7]))
}

inline fn put(edit numbers: [F32], at: Size, layer: Vec4) {
  numbers[at] = layer.x
  numbers[at + 1] = layer.y
  numbers[at + 2] = layer.z
  numbers[at + 3] = layer.w
}
