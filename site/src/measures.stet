// The rules count whole units, but motion and color are easier in fractions. Here a depth of 1 is a
// dip's, and an amount of 1 is an ordinary sheet's. A Vec4 holds cotton, indigo, madder and weld.
import shading { Vec4, vec4 }
import ./cell { dip_depth, sheet_thickness }
import ./fiber { Fiber }

// Nothing on a screen comes near this. It's here so that a NaN or an infinity can't overflow a sum.
const most_units = 1_000_000_000

pub fn depth_of(water: Size) -> F32 { F32(water) / F32(dip_depth) }

pub fn water_for(depth: F32) -> Size { (depth * F32(dip_depth)).to_int_clamped(0, most_units) }

pub fn amounts_of(fiber: Fiber) -> Vec4 {
  vec4(F32(fiber.cotton), F32(fiber.indigo), F32(fiber.madder), F32(fiber.weld))
    * (1 / F32(sheet_thickness))
}

pub fn fiber_for(amounts: Vec4) -> Fiber {
  units = amounts * F32(sheet_thickness)
  Fiber {
    cotton: units.x.to_int_clamped(0, most_units),
    indigo: units.y.to_int_clamped(0, most_units),
    madder: units.z.to_int_clamped(0, most_units),
    weld: units.w.to_int_clamped(0, most_units),
  }
}

pub fn total(amounts: Vec4) -> F32 { amounts.x + amounts.y + amounts.z + amounts.w }
