// A Sheet on the GPU, and the strands that show in it.
import gpu
import shading { Vec2, direction, saturate, smoothstep, vec2 }
import ./field { Field }
import ./layout { full }
import ./measures
import ./snapshot { Snapshot }
import ./strand { Strand, chance }

pub data Paper { fiber: Field, grain: Field }

pub fn Paper.new() -> Paper { Paper { fiber: Field(), grain: Field() } }

pub fn Paper.load(self, sheet: Snapshot) { field.load(@fiber, @grain, sheet) }

// How far a place is inside the sheet, from 0 to 1, if its picture was marked by outline.stet.
pub fn Paper.inside_at(self, place: Vec2) -> F32 {
  smoothstep(0.5, 0.95, @grain.smooth_at(place).z)
}

// Each strand has its own place, and appears once the mat there is thick enough to hold it.
pub fn Paper.lay(self, edit strands: gpu.Buffer<Strand>) {
  paper = self
  strands.each((k, edit laid) => {
    at = vec2(chance(k, 0), chance(k, 1)) * full.size()
    fiber = paper.fiber.at(at)
    laid = Strand {
      at,
      reach: heading(paper.grain.at(at).xy(), chance(k, 2)) * strand.half_length(chance(k, 3)),
      dye: strand.pick_dye(fiber, chance(k, 4)),
      curl: chance(k, 5) * 40,
      opacity: saturate((measures.total(fiber) - 0.02 - chance(k, 6).powi(2) * 1.3) * 12),
    }
  })
}

// A random direction, which is drawn toward the grain as far as there is one.
fn heading(grain: Vec2, roll: F32) -> Vec2 {
  doubled = direction(roll * 6.2832) + grain * 2.2
  direction(doubled.y.atan2(doubled.x + 0.00001) / 2)
}
