// Bytes for the browser to store. Nearly any bytes would pass for a picture's numbers, so a
// checksum comes after them, to tell a spoiled copy from a sound one.
import crc

pub fn pack(contents: [u8]) -> List<u8> {
  claim unpack(result) == contents

  var packed: List<u8> = contents
  packed.put_be32(crc.crc32(0, contents))
  packed
}

pub fn unpack(packed: [u8]) -> [u8]? {
  if packed.size < 4 { return none }
  contents = packed[..packed.size - 4]
  if packed.be32(contents.size) == crc.crc32(0, contents) { contents } else { none }
}

test "no byte can be changed without its being noticed" (contents: List<u8>, at: u8, flip: u8) {
  var packed = pack(contents)
  packed[at % packed.size] ^= flip
  expect (unpack(packed) is none) == (flip != 0)
}
