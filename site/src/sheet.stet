// A sheet of paper. It has the mats of a screen and nothing else, so nothing that's worked out from
// it can depend on the water, the floating fiber or the wires.
import shading { vec4 }
import ./cell { sheet_thickness }
import ./mat { Mat }
import ./measures
import ./screen { Screen }
import ./snapshot { Snapshot }

// One dip of pulp makes a sheet of about this many grams for each square meter.
pub const ordinary_weight = 80

pub data Sheet { mats: List<Mat> }

pub fn Sheet.on(screen: Screen) -> Sheet {
  claim result.mats == screen.cells.map(cell => cell.mat)

  Sheet { mats: screen.cells.map(cell => cell.mat) }
}

// The first layer is the fiber, and the second is its grain, as a share of it.
pub fn Sheet.snapshot(self) -> Snapshot {
  snapshot.of(@mats.size, at => {
    mat = @mats[at]
    grain = vec4(F32(mat.grain.x), F32(mat.grain.y), 0, 0) / F32(max(mat.fiber.total(), 1))
    (measures.amounts_of(mat.fiber), grain)
  })
}

// In grams for each square meter of the part that has any fiber.
pub fn Sheet.weight(self) -> Int {
  thicknesses = @thicknesses()
  thicknesses.sum() / max(thicknesses.size, 1) * ordinary_weight / sheet_thickness
}

// The percentage of that part whose thickness is within a tenth of the median.
pub fn Sheet.evenness(self) -> Int {
  thicknesses = @thicknesses().sorted()
  median = thicknesses.get(thicknesses.size / 2) else return 0
  thicknesses.count(thickness => (thickness - median).abs() <= median / 10) * 100 / thicknesses.size
}

fn Sheet.thicknesses(self) -> List<Size> {
  @mats.map(mat => mat.fiber.total()).filter(thickness => thickness > 0)
}
