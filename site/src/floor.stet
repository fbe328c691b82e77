// The floor that the water stands on: the screen, the deckle around it, and any wires on it.
import shading { Vec2, fract, noise, smoothstep, vec2 }
import ./layout { Layout }
import ./wire { Wire }

// Water that rises above the deckle's rim goes over the side.
pub const rim_height: F32 = 1.15

// The mesh is tied to ribs, this many cells apart, and the ties leave faint lines in every sheet.
const rib_spacing: F32 = 21
const tie_height: F32 = 0.06

// The height of each cell, with no wires. The deckle sits a little differently for each seed.
pub fn bare(layout: Layout, seed: u16) -> List<F32> {
  List.filled_by(layout.cell_count(), at => {
    place = layout.center_of(at)
    max(deckle_at(layout, place, seed), tie_height * smoothstep(1.2, 0.4, distance_to_rib(place)))
  })
}

// The deckle is the frame that holds water on the screen. Its lip is worn unevenly, so the pool has
// a wandering shore, and that leaves the sheet its ragged edges.
fn deckle_at(layout: Layout, place: Vec2, seed: u16) -> F32 {
  at = place + vec2(F32(seed % 64) * 31, F32(seed / 64 % 64) * 17)
  wear = noise(at * 0.07) * 2 + noise(at * 0.21) * 2.1 + noise(at * 0.6) * 1.7
  rim_height * smoothstep(2.6 + wear * 1.4, 0.6 + wear * 0.6, layout.inset(place))
}

pub fn distance_to_rib(place: Vec2) -> F32 {
  (fract(place.x / rib_spacing + 0.5) - 0.5).abs() * rib_spacing
}

pub fn raise(edit heights: [F32], layout: Layout, raised: Wire) {
  radius = (raised.to - raised.from).length() / 2 + wire.reach
  for at in layout.cells_near(raised.from.mix(raised.to, 0.5), radius) {
    heights[at] = max(heights[at], raised.height_at(layout.center_of(at)))
  }
}
