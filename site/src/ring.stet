// A ring of light on the water, where a drop has landed.
import graphics as g
import shading { Quad, Rgba, Vec2, rgb, smoothstep }

// `age` runs from 0 to 1.
pub data Ring { at: Vec2, age: F32 = 0 }

fn Ring.radius(self) -> F32 { 0.8 + @age.sqrt() * 6 }

pub fn Ring.quad(self) -> Quad { Quad.square(@at, @radius() + 1) }

pub fn Ring.color_at(self, pixel: g.Fragment) -> Rgba {
  from_ring = ((pixel.position_2d() - @at).length() - @radius()).abs()
  rgb(0.9, 0.98, 1).with_alpha(smoothstep(0.6, 0, from_ring) * (1 - @age).powi(2))
}
