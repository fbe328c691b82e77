// Just enough of PNG (RFC 2083) and DEFLATE (RFC 1951) to read the pictures that the page saves.
import test_tabs { TestColor }

// Each of the `rows` has a byte that names its filter, and then three for each pixel.
pub type Png { pub readonly width: Int, pub readonly height: Int, rows: List<u8> }

pub fn Png.read(file: [u8]) -> Png {
  expect file[1..4] == "PNG".bytes and file[24] == 8 and file[25] == 2
  var packed = List<u8>(), at = 8
  while file.be32(at) is some(size) {
    if file[at + 4..at + 8] == "IDAT".bytes { packed.extend(file[at + 8..at + 8 + Int(size)]) }
    at += Int(size) + 12
  }

  (width, height) = (Int(file.be32(16) else 0), Int(file.be32(20) else 0))
  Png { width, height, rows: unfiltered(inflate(packed[2..]), width * 3 + 1) }
}

pub fn Png.color(self, x: Int, y: Int) -> TestColor {
  pixel = @rows[y * (@width * 3 + 1) + 1 + x * 3..]
  TestColor { r: pixel[0], g: pixel[1], b: pixel[2], a: 255 }
}

fn unfiltered(take rows: List<u8>, stride: Int) -> List<u8> {
  for start in 0..rows.size by stride {
    for at in start + 1..start + stride {
      left = if at > start + 3 { Int(rows[at - 3]) } else { 0 }
      up = if start > 0 { Int(rows[at - stride]) } else { 0 }
      corner = if start > 0 and at > start + 3 { Int(rows[at - stride - 3]) } else { 0 }
      rows[at] = u8.wrap(
        Int(rows[at]) + match rows[start] {
          0 => 0
          1 => left
          2 => up
          3 => (left + up) / 2
          else => [left, up, corner].min_by(near => (left + up - corner - near).abs()) else 0
        }
      )
    }
  }

  rows
}

type Bits { bytes: [u8], at: Int = 0 }

fn Bits.number(edit self, size: Int) -> Int {
  var number = 0
  for k in 0..size {
    number |= ((Int(@bytes[@at / 8]) >> (@at % 8)) & 1) << k
    @at += 1
  }

  number
}

// A Huffman code: how many symbols have each length, and the symbols from the shortest up.
data Code { counts: List<Int>, symbols: List<Int> }

fn code_of(lengths: [Int]) -> Code {
  used = List.filled_by(lengths.size, symbol => symbol).filter(symbol => lengths[symbol] > 0)
  Code {
    counts: List.filled_by(16, length => lengths.count(other => other == length)),
    symbols: used.sorted_by(symbol => lengths[symbol]),
  }
}

fn Bits.symbol(edit self, code: Code) -> Int {
  var rank = 0, shorter = 0
  for count in code.counts[1..] {
    rank = rank * 2 + @number(1)
    if rank < count { return code.symbols[shorter + rank] }
    rank -= count
    shorter += count
  }

  panic("no symbol has this code")
}

// The lengths and the distances of a block that spells its own out.
fn Bits.codes(edit self) -> (Code, Code) {
  (literals, distances, spelled) = (@number(5) + 257, @number(5) + 1, @number(4) + 4)
  var spelling = List.filled(19, 0), lengths = List<Int>()
  for symbol in [16, 17, 18, 0, 8, 7, 9, 6, 10, 5, 11, 4, 12, 3, 13, 2, 14, 1, 15][..spelled] {
    spelling[symbol] = @number(3)
  }

  code = code_of(spelling)
  while lengths.size < literals + distances {
    lengths += match @symbol(code) {
      16 => List.filled(@number(2) + 3, lengths[lengths.size - 1])
      17 => List.filled(@number(3) + 3, 0)
      18 => List.filled(@number(7) + 11, 0)
      length => List.filled(1, length)
    }
  }

  (code_of(lengths[..literals]), code_of(lengths[literals..]))
}

fn fixed_codes() -> (Code, Code) {
  lengths = List.filled(144, 8) + List.filled(112, 9) + List.filled(24, 7) + List.filled(8, 8)
  (code_of(lengths), code_of(List.filled(30, 5)))
}

// Each `group` of symbols after the first two takes one more bit.
fn Bits.extended(edit self, symbol: Int, group: Int) -> Int {
  extra = symbol / group - 1
  if extra < 1 { symbol } else { ((group + symbol % group) << extra) + @number(extra) }
}

fn inflate(packed: [u8]) -> List<u8> {
  var bits = Bits { bytes: packed }, out = List<u8>(), is_last = false
  while not is_last {
    is_last = bits.number(1) == 1
    kind = bits.number(2)
    if kind == 0 {
      bits.at = bits.at.ceil_div(8) * 8
      for _ in 0..bits.number(32) % 65_536 { out.push(u8(bits.number(8))) }
      continue
    }

    (literals, distances) = if kind == 1 { fixed_codes() } else { bits.codes() }
    loop {
      symbol = bits.symbol(literals)
      if symbol == 256 { break }
      if symbol < 256 {
        out.push(u8(symbol))
        continue
      }

      length = if symbol == 285 { 258 } else { bits.extended(symbol - 257, 4) + 3 }
      distance = bits.extended(bits.symbol(distances), 2) + 1
      for _ in 0..length { out.push(out[out.size - distance]) }
    }
  }

  out
}
