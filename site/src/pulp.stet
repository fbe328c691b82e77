// The pulp in the vat. The same formula is drawn in the vat and scooped onto the screen, so a dip
// brings up the swirls that were there to see.
import shading { Vec2, Vec4, noise, smoothstep, vec2, vec4 }

// Each color is a mix of cotton, indigo, madder and weld. `cloud` lies in broad banks over the
// `ground`, and `vein` winds between them.
pub data Recipe { ground: Vec4, cloud: Vec4, vein: Vec4 }

fn recipe(ground: Vec4, cloud: Vec4, vein: Vec4) -> Recipe { Recipe { ground, cloud, vein } }

pub fn Recipe.mix(self, other: Recipe, t: F32) -> Recipe {
  recipe(@ground.mix(other.ground, t), @cloud.mix(other.cloud, t), @vein.mix(other.vein, t))
}

const plain = vec4(1, 0, 0, 0)
const cream = vec4(0.93, 0, 0.01, 0.06)
const sky = vec4(0.72, 0.28, 0, 0)
const blue = vec4(0.35, 0.65, 0, 0)
const night = vec4(0.1, 0.82, 0.08, 0)
const rose = vec4(0.68, 0, 0.32, 0)
const red = vec4(0.25, 0, 0.7, 0.05)
const gold = vec4(0.3, 0, 0.06, 0.64)
const leaf = vec4(0.35, 0.25, 0, 0.4)
const plum = vec4(0.35, 0.3, 0.35, 0)

pub table Pulp | title: Str     | recipe: Recipe {
  tide         | "Indigo tide"  | recipe(plain, blue, gold)
  ember        | "Ember"        | recipe(cream, red, gold)
  meadow       | "Meadow"       | recipe(cream, leaf, gold)
  cotton       | "Plain cotton" | recipe(plain, cream, plain)
  dusk         | "Dusk"         | recipe(rose, plum, cream)
  night        | "Night sky"    | recipe(blue, night, sky)
}

// The fiber in a dip's depth of pulp, at a place in the vat.
pub fn Recipe.at(self, place: Vec2, time: F32) -> Vec4 {
  swirled = swirl(swirl(place * 0.021, time * 0.02) * 2, time * -0.03) * 0.55
  bank = noise(swirled * vec2(1, 2.1))
  threads = noise(swirled * vec2(2.5, 13))
  cloud = smoothstep(0.42, 0.72, bank + (threads - 0.5) * 0.3)
  vein = smoothstep(0.075, 0.015, (bank - 0.36 + (threads - 0.5) * 0.08).abs())
  clumps = noise(place * 0.11 + swirled * 3) + noise(place * 0.27 - swirled * 5) * 0.7
  @ground.mix(@cloud, cloud).mix(@vein, vein * 0.85) * (0.62 + clumps * 0.45)
}

fn swirl(at: Vec2, time: F32) -> Vec2 {
  at + vec2(noise(at + vec2(time, 7)), noise(at + vec2(23, time))) * 1.5
}
