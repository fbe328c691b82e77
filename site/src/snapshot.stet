// A picture's worth of numbers about each cell, on their way from the mold's Wasm to the GPU. They
// go as one flat list, which crosses far faster than a list of records.
import shading { Vec4 }

// It has `layers` Vec4s for each cell.
pub data Snapshot { layers: Size, numbers: List<F32> }

pub fn Snapshot.new(cell_count: Size, layers: Size) -> Snapshot {
  Snapshot { layers, numbers: List.filled(cell_count * layers * 4, F32(0)) }
}

pub fn Snapshot.set(edit self, at: Size, layer: Size, value: Vec4) {
  first = (at * @layers + layer) * 4
  @numbers[first] = value.x
  @numbers[first + 1] = value.y
  @numbers[first + 2] = value.z
  @numbers[first + 3] = value.w
}
