// The clouds that spilled fiber makes as it falls back into the vat.
import graphics as g
import shading { Quad, Rgb, Rgba, Vec2, Vec4, direction, noise, random, rgb, smoothstep, tanh }
import ./dyes
import ./layout { full }
import ./measures

// The fiber that went over one stretch of the rim.
pub data Spill { place: Vec2, amounts: Vec4 }

// `at` is a place in the scene, and `age` runs from 0 to 1.
pub data Plume { at: Vec2, outward: Vec2, color: Rgb, strength: F32, age: F32 = 0 }

// `seed` scatters the plumes, so that those from one stretch don't pile up in a row.
pub fn Plume.from(spill: Spill, seed: Int) -> Plume {
  at = spill.place - full.size() / 2
  outward = (at / full.size()).map(x => x.powi(5)).normalize_or_zero()
  scatter = random(seed *% 977 +% (at.x * 7 + at.y * 131).to_int_clamped()) - 0.5
  Plume {
    at: at + outward.perpendicular() * (scatter * 12),
    outward: outward.rotate(direction(scatter)),
    color: dyes.color_of(spill.amounts),
    strength: tanh(measures.total(spill.amounts) * 0.6),
  }
}

fn Plume.radius(self) -> F32 { 9 + @age * 15 }

pub fn Plume.quad(self) -> Quad {
  Quad.square(@at + @outward * (9 + @age.sqrt() * 20), @radius())
}

pub fn Plume.color_at(self, pixel: g.Fragment) -> Rgba {
  at = pixel.position_2d()
  bent = at * 0.16 + direction(noise(at * 0.07 + @age) * 9) * 0.9
  wisps = 1 - (noise(bent) * 2 - 1).abs()
  body = smoothstep(0.5, 0.05, (pixel.uv - 0.5).length()) * (0.2 + wisps.powi(3))
  (@color * rgb(0.42, 0.56, 0.6)).with_alpha(body * @strength * (1 - @age).powi(2) * 0.26)
}
