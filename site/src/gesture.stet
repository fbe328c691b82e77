// The movements that the apprentice has learned.
import math { tau }
import shading { Vec2, direction, random, sin, smoothstep, vec2 }

pub type Gesture =
  | sideways
  | to_and_fro
  | round
  | sweep(height: F32)
  | comb
  | spiral
  | rain
  | wreath

// Where the hand is in the scene, when it's `progress` of the way through and `seconds` in.
pub fn Gesture.place(self, progress: F32, seconds: F32) -> Vec2 {
  ease = smoothstep(0, 0.08, progress) * smoothstep(1, 0.92, progress)
  match self {
    :sideways => vec2(sin(seconds * 6.4) * 58 * ease, 0)
    :to_and_fro => vec2(0, sin(seconds * 7.2) * 40 * ease)
    :round => direction(seconds * 6) * vec2(50, 34) * ease
    :sweep(height) => vec2(progress * 144 - 72, height + sin(progress * tau * 1.5) * 8)
    :comb => vec2(progress * 136 - 68, sin(progress * tau * 2.5) * 44)
    :spiral => direction(progress * tau * 2) * vec2(64, 44) * (1 - progress * 0.8)
    :rain => shower((seconds * 10).to_int_clamped(0, 9999))
    :wreath => direction(progress * tau) * vec2(68, 44)
  }
}

fn shower(drop: Int) -> Vec2 {
  (vec2(random(drop * 2), random(drop * 2 + 1)) - 0.5) * vec2(146, 94)
}
