// A sheet of paper. It has the mats of a screen and nothing else, so nothing that's worked out from
// it can depend on the water, the floating fiber or the wires.
import shading { vec4 }
import ./mat { Mat }
import ./measures
import ./screen { Screen }
import ./snapshot { Snapshot }

pub data Sheet { mats: List<Mat> }

pub fn Sheet.on(screen: Screen) -> Sheet {
  claim result.mats == screen.cells.map(cell => cell.mat)

  Sheet { mats: screen.cells.map(cell => cell.mat) }
}

// The first layer is the fiber, and the second is its grain, as a share of it.
pub fn Sheet.snapshot(self) -> Snapshot {
  var snapshot = Snapshot(@mats.size, 2)
  for at, mat in @mats {
    grain = vec4(F32(mat.grain.x), F32(mat.grain.y), 0, 0) / F32(max(mat.fiber.total(), 1))
    snapshot.set(at, 0, measures.amounts_of(mat.fiber))
    snapshot.set(at, 1, grain)
  }

  snapshot
}
