// The wires that are on the screen, and the person's own drawing, which may not be.
import ./watermarks { Watermark }
import ./wire { Wire }

pub const most_wires = 4000

// What the Watermark list shows.
pub type Figure = watermark(Watermark) | own

// The `drawing` is what was on the screen when the last piece was laid by hand. The `signature` is
// the wire of their initials, which is on the screen beside any figure.
pub type Wiring {
  pub readonly figure: Figure = :watermark(:bare),
  pub readonly drawing: List<Wire>,
  pub readonly signature: List<Wire> = [],
  watermark_wires: List<Wire> = [],
  has_new_piece: Bool = false,
}

pub fn Wiring.new(take drawing: List<Wire>) -> Wiring { Wiring { drawing } }

// All the wire that's on the screen, but for the signature.
pub fn Wiring.wires(self) -> [Wire] {
  if @figure is :own { @drawing } else { @watermark_wires }
}

pub fn Wiring.has_wire_left(self) -> Bool { @wires().size < most_wires }

pub fn Wiring.fit(edit self, watermark: Watermark) {
  (@figure, @watermark_wires) = (:watermark(watermark), watermark.wires())
}

pub fn Wiring.fit_drawing(edit self) { @figure = :own }

pub fn Wiring.sign(edit self, take signature: List<Wire>) { @signature = signature }

// Whether this is `before`, with this signature in place of its own.
pub spec fn Wiring.is_signed(self, before: Wiring, signature: List<Wire>) -> Bool {
  identical(self, Wiring { ..before, signature })
}

// A watermark that's drawn over becomes part of the drawing, and the old drawing goes.
pub fn Wiring.lay(edit self, piece: Wire) {
  if @figure is not :own { (@figure, @drawing) = (:own, @watermark_wires) }
  @drawing.push(piece)
  @has_new_piece = true
}

// The drawing, if they've drawn on it since this was last asked.
pub fn Wiring.take_new_drawing(edit self) -> List<Wire>? {
  claim identical(self, Wiring { ..old self, has_new_piece: false })

  if replace(edit @has_new_piece, false) { @drawing } else { none }
}
