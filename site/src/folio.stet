// The sheets that have been kept, and the bytes that each is stored as.
import bytes { Bytes }
import ./layout { full }
import ./mold { Pulled }
import ./packing
import ./snapshot { numbers_per_cell }

pub const capacity = 12

// A sheet that's kept later has a higher `serial`, whatever the clock says.
pub data Leaf is Bytes { serial: Int, sheet: Pulled }

pub fn Leaf.to_bytes(self) -> List<u8> {
  // It reads back with the very same picture and label.
  claim if @is_whole() { identical(Leaf.from_bytes(result), some(self)) }

  packing.pack(bytes.encode(self))
}

pub fn Leaf.from_bytes(stored: [u8]) -> Leaf? {
  leaf = try bytes.try_decode<Leaf>(try packing.unpack(stored))
  if leaf.is_whole() { leaf } else { none }
}

fn Leaf.is_whole(self) -> Bool { @sheet.picture.size == full.cell_count() * numbers_per_cell }

// `key` is where the browser has it.
pub data Kept { key: Text, leaf: Frozen<Leaf> }

pub type Folio { pub readonly sheets: List<Kept> }
  // The latest comes first.
  claim every k in 1..@sheets.size { @sheets[k - 1].leaf.serial >= @sheets[k].leaf.serial }

pub fn Folio.of(found: [Kept]) -> Folio {
  claim is_permutation(result.sheets, found)

  Folio { sheets: found.sorted_by(kept => -kept.leaf.serial) }
}

pub fn Folio.has(self, key: Str) -> Bool { @sheets.any(kept => kept.key == key) }

// The serial for one more sheet, if there's room for it.
pub fn Folio.next_serial(self) -> Int? {
  claim (result is none) == (@sheets.size >= 12)
  claim if result is some(serial) {
    every kept in @sheets { serial > kept.leaf.serial }
  }

  if @sheets.size >= capacity { return none }
  (@sheets.map(kept => kept.leaf.serial).max() else 0) + 1
}
