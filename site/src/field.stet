// Four numbers for each cell of the screen, kept on the GPU so that shaders can read between cells.
import gpu
import graphics as g
import shading { Rgba, Vec2, Vec4, floor, rgba, vec2, vec4 }
import ./layout { full }
import ./snapshot { Snapshot, numbers_per_cell }

pub type Field { texture: g.Texture }

pub fn Field.new() -> Field {
  Field { texture: g.create_writable_texture(full.width, full.height) }
}

// Fills two fields from the two layers of a snapshot.
pub fn load(first: Field, second: Field, snapshot: Snapshot) {
  numbers = gpu.Buffer.of(snapshot)
  first.load(numbers, 0)
  second.load(numbers, 4)
}

fn Field.load(self, numbers: gpu.Buffer<F32>, offset: u8) {
  @texture.fill((x, y) => {
    (all, at) = (numbers.items(), (y * full.width + x) * numbers_per_cell + offset)
    rgba(all[at], all[at + 1], all[at + 2], all[at + 3])
  })
}

pub fn Field.at(self, place: Vec2) -> Vec4 {
  texel = @texture.sample(place / full.size())
  vec4(texel.r, texel.g, texel.b, texel.a)
}

// The same with a little blur, which hides the cells' corners.
pub fn Field.smooth_at(self, place: Vec2) -> Vec4 {
  (one, other) = (vec2(0.38, 0.16), vec2(-0.16, 0.38))
  (@at(place + one) + @at(place - one) + @at(place + other) + @at(place - other)) * 0.25
}
