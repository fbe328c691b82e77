// The strands that can be seen riding the water on the screen. They only show the floating fiber,
// and move none of it.
import gpu
import shading { Vec2, direction, fract, saturate, smoothstep, vec2 }
import ./field { Field }
import ./layout { full }
import ./measures
import ./strand { Strand, chance }
import ./waves

const count = 11_000

// Currents would herd the strands into corners, so each one starts over after this many seconds.
const lifetime: F32 = 5

pub fn new() -> gpu.Buffer<Strand> { gpu.Buffer.filled_by(count, _ => Strand {}) }

// Moves the strands on by some steps, which end at `time`.
pub fn drift(
  edit strands: gpu.Buffer<Strand>,
  floating: Field,
  water: Field,
  steps: F32,
  time: F32,
) {
  strands.each((k, edit floater) => {
    age = fract(time / lifetime + chance(k, 7))
    if age < 0.02 or floater.opacity == 0 { floater = released(k, floating) }

    here = water.at(floater.at)
    moved = vec2(here.z, here.w) * (F32(waves.ticks_per_step) * steps)
    floater.at += moved * (0.75 + chance(k, 2) * 0.5)
      + direction(floater.curl + time) * (steps * 0.006)
    floater.reach = turned_toward(floater.reach, moved)
    fade = smoothstep(0.02, 0.1, age) * smoothstep(1, 0.9, age)
    floater.opacity = fade * (0.3 + chance(k, 5).powi(5) * 0.7)
      * saturate((measures.total(floating.at(floater.at)) - chance(k, 6)) * 8)
  })
}

fn released(k: Int, floating: Field) -> Strand {
  at = vec2(chance(k, 1), chance(k, 0)) * full.size()
  Strand {
    at,
    reach: direction(chance(k, 2) * 60) * strand.half_length(chance(k, 3)) * 1.2,
    dye: strand.pick_dye(floating.at(at), chance(k, 4)),
    curl: chance(k, 5) * 40,
  }
}

// A strand swings into line with the current, whichever end first.
fn turned_toward(reach: Vec2, moved: Vec2) -> Vec2 {
  heading = reach.normalize_or_zero()
  reach.rotate(direction(heading.cross(moved) * heading.dot(moved.normalize_or_zero()) * 0.16))
}
