// One square of the screen: the water that stands on it, the fiber in that water, and the mat that
// has settled out of it.
import ./fiber { Dye, Fiber, Share, whole }
import ./mat { Grain, Mat }

// The depth of water that a dip leaves, and the fiber in a cell of an ordinary sheet. They're large
// so that rounding to whole units can't be seen.
pub const dip_depth = 1_000_000
pub const sheet_thickness = 1_000_000

// The bare mesh holds water back as much as this much mat does.
const mesh_resistance = 450_000

// Lifting the screen sucks water through it, as if the water were this much deeper.
const suction = 2_000_000
const permeability = 450

pub data Cell { water: Size = 0, floating: Fiber = Fiber {}, mat: Mat = Mat {} }

pub spec fn Cell.holds(self, dye: Dye) -> Int { @floating.of(dye) + @mat.fiber.of(dye) }

// The water that leaves through a mat in one step. This is Darcy's law: the flow is the pressure
// over the resistance.
pub spec fn outflow(depth: Int, thickness: Int) -> Int {
  min(depth, 1 + (depth + suction) * permeability / (mesh_resistance + thickness))
}

// Drains for one step. The water that leaves can't take its fiber along, so that joins the mat,
// lying the way that `lean` says.
pub fn Cell.drain(edit self, lean: Grain) {
  claim @water == old @water - outflow(old @water, old @mat.fiber.units())
  claim every dye: Dye { @holds(dye) == (old self).holds(dye) }
  claim every dye: Dye { @mat.fiber.of(dye) >= (old @mat.fiber).of(dye) }
  claim if @mat.fiber == old @mat.fiber { @mat == old @mat }

  // No mat is so thick that water stands on it forever, and no fiber is left floating on nothing.
  claim @water < old @water or @water == 0
  claim if @water == 0 { @floating == Fiber {} }

  resistance = mesh_resistance + @mat.fiber.total()
  drained = min(@water, 1 + (@water + suction) * permeability / resistance)
  share: Share = if drained == @water { whole } else { drained * whole / @water }
  @water -= drained
  @mat.add(@floating.remove(@floating.scaled(share)), lean)
}

pub proof fn thicker_never_drains_faster(depth: Size, thin: Size, thick: Size) {
  require thin <= thick
  claim outflow(depth, thick) <= outflow(depth, thin)
}
