// Which cells are inside a sheet. The outside is all that can be reached from the edge of the
// screen without crossing paper, so a hole is inside, and a notch in the edge isn't.
import shading { vec4 }
import ./layout { Layout }
import ./measures
import ./snapshot { Snapshot }

// Fiber that's thinner than this can't be seen, and doesn't count as paper.
pub const thinnest_paper: F32 = 0.02

fn inside(layout: Layout, is_paper: [Bool]) -> List<Bool> {
  var is_inside = List.filled(layout.cell_count(), true), reached = List<Size>()
  for at in 0..layout.cell_count() {
    if layout.inset(layout.center_of(at)) < 1 { reached.push(at) }
  }

  while reached.pop() is some(at) {
    if is_paper[at] or not is_inside[at] { continue }
    is_inside[at] = false
    reached += layout.cells_near(layout.center_of(at), 1)
  }

  is_inside
}

// A sheet's picture, with a third number after each cell's grain: 1 inside the sheet, and 0
// outside.
pub fn marked(layout: Layout, picture: Snapshot) -> Snapshot {
  is_inside = inside(layout, List.filled_by(layout.cell_count(), at => {
    measures.total(snapshot.layers(picture, at).0) >= thinnest_paper
  }))

  snapshot.of(layout.cell_count(), at => {
    (fiber, grain) = snapshot.layers(picture, at)
    (fiber, vec4(grain.x, grain.y, if is_inside[at] { 1 } else { 0 }, 0))
  })
}
