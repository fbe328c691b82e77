// The person's own wires, which the browser keeps from one visit to the next.
import bytes { Bytes }
import codec
import ./layout { full }
import ./packing
import ./wire { Wire }
import ./wiring { most_wires }

const key = "drawing"

data Drawing is Bytes { wires: List<Wire> }

// If the browser won't store it, the drawing still lasts until the page is reloaded.
pub fn save(wires: [Wire]) { _ = Storage.set(:local, key, to_text(wires)) }

// A drawing that can't be read is left out.
pub fn load() -> List<Wire> { from_text(Storage.get(:local, key) else return []) else [] }

fn to_text(wires: [Wire]) -> Text { codec.base64(packing.pack(bytes.encode(Drawing { wires }))) }

fn from_text(text: Str) -> List<Wire>? {
  packed = try codec.from_base64(text)
  wires = (try bytes.try_decode<Drawing>(try packing.unpack(packed))).wires
  is_on_screen = wires.all(wire => full.inset(wire.from) >= 0 and full.inset(wire.to) >= 0)
  if is_on_screen and wires.size <= most_wires { wires } else { none }
}
