// One strand of fiber that's long enough to see. A cell holds far too many units to draw, so each
// strand stands for a share of them.
import graphics as g
import shading { Quad, Rgb, Rgba, Vec2, Vec4, random, sin, smoothstep, vec4 }
import ./measures

// `reach` goes from the middle to one end. `dye` is its share of each color.
pub data Strand {
  at: Vec2 = Vec2.zero(),
  reach: Vec2 = Vec2.zero(),
  dye: Vec4 = Vec4.zero(),
  curl: F32 = 0,
  opacity: F32 = 0,
}

// One of eight random numbers from 0 to 1 that belong to a strand.
pub inline fn chance(strand: Int, which: Int) -> F32 { random(strand *% 8 +% which) }

// Most strands are short, and a few are long.
pub fn half_length(roll: F32) -> F32 { 0.8 + roll * 0.9 + roll.powi(24) * 2.6 }

// Picks a color, each as often as it occurs in `amounts`. `roll` is from 0 to 1. Dye bleeds, so the
// strand takes on some of the color around it too.
pub fn pick_dye(amounts: Vec4, roll: F32) -> Vec4 {
  shares = amounts / max(measures.total(amounts), 0.0001)
  shares.mix(pure_dye(shares, roll), 0.6)
}

fn pure_dye(shares: Vec4, roll: F32) -> Vec4 {
  if roll < shares.y { return vec4(0, 1, 0, 0) }
  if roll < shares.y + shares.z { return vec4(0, 0, 1, 0) }
  if roll < shares.y + shares.z + shares.w { return vec4(0, 0, 0, 1) }
  vec4(1, 0, 0, 0)
}

const slenderness: F32 = 0.3

pub fn Strand.quad(self) -> Quad {
  across = if @opacity > 0 { @reach } else { Vec2.zero() }
  Quad { center: @at, across, down: across.perpendicular() * slenderness }
}

// How much of a pixel the strand covers. `pixel_size` is in cells.
pub fn Strand.cover(self, pixel: g.Fragment, pixel_size: F32) -> F32 {
  (along, across) = (pixel.uv.x * 2 - 1, pixel.uv.y * 2 - 1)
  middle = sin(along * (1.2 + shading.fract(@curl) * 2) + @curl) * 0.5
  off_middle = (across - middle).abs() * @reach.length() * slenderness

  // A strand that's finer than a pixel is drawn wider and fainter.
  width = max(0.11, pixel_size)
  smoothstep(width, 0, off_middle) * (0.11 / width) * (1 - along.powi(4)) * @opacity
}
