// The deckle is the frame that holds water on the screen. Its lip is worn unevenly, so the pool has
// a wandering shore, and that leaves the sheet its ragged edges.
import shading { Vec2, noise, smoothstep, vec2 }
import ./layout { Layout }

// Water that rises above this goes over the side.
pub const rim_height: F32 = 1.3

// The height of the floor at a place. The deckle sits a little differently for each seed.
pub fn height_at(layout: Layout, place: Vec2, seed: u16) -> F32 {
  at = place + vec2(F32(seed % 64) * 31, F32(seed / 64 % 64) * 17)
  wear = noise(at * 0.07) * 2 + noise(at * 0.21) * 2.1 + noise(at * 0.6) * 1.7
  rim_height * smoothstep(2.6 + wear * 1.4, 0.6 + wear * 0.6, layout.inset(place))
}
