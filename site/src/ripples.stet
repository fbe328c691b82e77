// The small ripples that are painted on any water, and the light that they throw.
import shading { Vec2, cos, direction, noise, vec2 }

// A few trains of waves that cross at odd angles.
pub fn slope_at(place: Vec2, time: F32) -> Vec2 {
  bent = place + vec2(noise(place * 0.06), noise(place * 0.06 + 31)) * 14
  var slope = Vec2.zero()
  for k in 0..5 {
    (heading, pitch) = (direction(F32(k) * 2.4), 0.2 + F32(k) * 0.085)
    slope += heading * cos(bent.dot(heading) * pitch - time * (1.7 + F32(k) * 0.5))
  }

  slope * 0.3
}

// A net of bright lines, from 0 to 1. They run where two drifting patterns happen to agree.
pub fn caustics(place: Vec2, time: F32) -> F32 {
  bent = place * 0.085 + slope_at(place * 0.8, time * 0.6) * 0.16
  drift = vec2(0.23, 0.17) * time
  gap = noise(bent + drift) - noise(bent.rotate(direction(2.2)) * 1.25 - drift)
  1 / (1 + gap * gap * 260)
}
