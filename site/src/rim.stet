// The deckle's rim, where water runs off into the vat.
import shading { Vec4 }
import ./cell { Cell }
import ./floor
import ./layout { Layout }
import ./measures
import ./plume { Spill }
import ./screen { Screen }

// Spills are reported for squares that are this many cells on a side.
const stretch = 10

// `lost` is what has gone over at each of the `cells` since the last report.
pub type Rim { layout: Layout, cells: List<Size>, lost: List<Vec4> }

pub fn Rim.new(layout: Layout, heights: [F32]) -> Rim {
  var cells = List<Size>()
  for at, height in heights {
    if height == floor.rim_height { cells.push(at) }
  }

  Rim { layout, lost: List.filled(cells.size, Vec4.zero()), cells }
}

pub fn Rim.run_off(edit self, edit screen: Screen) {
  claim screen.has_only_flowed(old screen)
  claim every at, cell in old screen.cells {
    screen.cells[at] == (if @cells.has(at) { Cell { mat: cell.mat } } else { cell })
  }

  for k, at in @cells {
    @lost[k] += measures.amounts_of(screen.cells[at].floating)
    screen.spill(at)
  }
}

// The spills since the last report that are large enough to see.
pub fn Rim.report(edit self) -> List<Spill> {
  var spills = Map<(Int, Int), Spill>()
  for k, at in @cells {
    square = (at % @layout.width / stretch, at / @layout.width / stretch)
    nothing = Spill { place: @layout.center_of(at), amounts: Vec4.zero() }
    spills.get_or_insert(square, nothing).amounts += replace(edit @lost[k], Vec4.zero())
  }

  spills.values().filter(spill => measures.total(spill.amounts) > 0.05)
}
