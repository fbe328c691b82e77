// What's in the vat, and the marks that the work leaves on it. vat.stet draws it.
import shading { Vec2, saturate }
import ./plume { Plume, Spill }
import ./pulp { Pulp, Recipe }
import ./ring { Ring }

// `recipe` is what a dip would scoop up, and follows `pulp` gradually. `dripping` is how much water
// is falling from the mold, from 0 to 1.
pub type VatWater {
  pub readonly pulp: Pulp = :tide,
  pub readonly recipe: Recipe = Pulp.tide.recipe,
  pub readonly dripping: F32 = 0,
  pub readonly rings: List<Ring> = [],
  pub readonly plumes: List<Plume> = [],
}

pub fn VatWater.new() -> VatWater { VatWater {} }

pub fn VatWater.fill(edit self, pulp: Pulp) { @pulp = pulp }

// Mixes in a step's worth of the pulp.
pub fn VatWater.blend(edit self) { @recipe = @recipe.mix(@pulp.recipe, 0.08) }

pub fn VatWater.add_ring(edit self, at: Vec2) { @rings.push(Ring { at }) }

pub fn VatWater.add_plumes(edit self, spills: [Spill], seed: Int) {
  @plumes += spills.map(spill => Plume.from(spill, seed))
}

// Lets the rings and the plumes spread and fade for a step.
pub fn VatWater.ripple(edit self, is_mold_wet: Bool) {
  @dripping = saturate(@dripping + (if is_mold_wet { 0.05 } else { -0.01 }))
  for edit ring in @rings { ring.age += 0.035 }
  @rings.retain(ring => ring.age < 1)
  for edit plume in @plumes { plume.age += 0.005 }
  @plumes.retain(plume => plume.age < 1)
}
