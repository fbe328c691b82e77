// The papermaker's mold: a screen in its frame, with water moving over it.
import shading { Vec2, Vec4, vec4 }
import ./deckle
import ./drift
import ./layout { Layout }
import ./measures
import ./pulp { Recipe }
import ./screen { Screen }
import ./sheet { Sheet }
import ./snapshot { Snapshot }
import ./waves { Waves }

// `outside` lists the cells that are beyond the deckle's rim.
pub unique type Mold {
  layout: Layout,
  screen: Screen,
  waves: Waves,
  floor: List<F32>,
  outside: List<Size>,
}

export fn Mold.new(layout: Layout, seed: u16) -> Mold {
  count = layout.cell_count()
  var outside = List<Size>()
  for at in 0..count {
    if layout.inset(layout.center_of(at)) < 1 { outside.push(at) }
  }

  floor = List.filled_by(count, at => deckle.height_at(layout, layout.center_of(at), seed))
  Mold { layout, screen: Screen(count), waves: Waves(layout), floor, outside }
}

export fn Mold.dip(edit self, recipe: Recipe, time: F32) { @scoop(place => recipe.at(place, time)) }

// Tops the screen up to a dip's depth, with pulp whose strength may vary from place to place.
fn Mold.scoop(edit self, pulp_at: fn(Vec2) -> Vec4) {
  for at, floor in @floor {
    room = max(1 - floor - measures.depth_of(@screen.cells[at].water), 0)
    fiber = pulp_at(@layout.center_of(at)) * room
    @screen.add(at, measures.water_for(room), measures.fiber_for(fiber))
  }
}

// `tilt` points downhill, and is 1 long at the steepest.
export fn Mold.step(edit self, tilt: Vec2) {
  @waves.step(@screen.cells, @floor, tilt)
  drift.carry(edit @screen, @layout, @waves.currents)
  for at in @outside { @screen.spill(at) }
  for at, current in @waves.currents { @screen.drain(at, drift.lean_in(current)) }
}

export fn Mold.is_wet(self) -> Bool { @screen.cells.any(cell => cell.water > 0) }

// The first layer is the floating fiber. The second is the depth, the floor and the velocity.
export fn Mold.water_snapshot(self) -> Snapshot {
  var snapshot = Snapshot(@screen.cells.size, 2)
  for at, cell in @screen.cells {
    velocity = @waves.currents[at].velocity
    snapshot.set(at, 0, measures.amounts_of(cell.floating))
    snapshot.set(at, 1, vec4(measures.depth_of(cell.water), @floor[at], velocity.x, velocity.y))
  }

  snapshot
}

export fn Mold.sheet_snapshot(self) -> Snapshot { Sheet.on(@screen).snapshot() }
