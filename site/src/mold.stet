// The papermaker's mold: a screen in its frame, with water moving over it.
import shading { Vec2, Vec4, vec4 }
import ./cell { Cell }
import ./clumps { Clumps }
import ./drift
import ./floor
import ./layout { Layout }
import ./measures
import ./plume { Spill }
import ./pulp { Recipe }
import ./rim { Rim }
import ./screen { Screen }
import ./sheet { Sheet }
import ./snapshot { Snapshot }
import ./tally { Tally }
import ./touch { Touch }
import ./waves { Waves }
import ./wire { Wire }

// `floor` has the height of each cell.
pub unique type Mold {
  layout: Layout,
  screen: Screen,
  waves: Waves,
  clumps: Clumps,
  floor: List<F32>,
  rim: Rim,
  seed: u16,
}

export fn Mold.new(layout: Layout, seed: u16) -> Mold {
  heights = floor.bare(layout, seed)
  Mold {
    layout,
    screen: Screen(layout.cell_count()),
    waves: Waves(layout),
    clumps: Clumps(layout, seed),
    rim: Rim(layout, heights),
    floor: heights,
    seed,
  }
}

// Whether all of the water and the fiber is where it was.
pub spec fn Mold.has_screen_of(self, before: Mold) -> Bool { @screen == before.screen }

export fn Mold.add_wires(edit self, wires: [Wire]) {
  claim @screen == old @screen

  for wire in wires { floor.raise(edit @floor, @layout, wire) }
}

export fn Mold.remove_wires(edit self) {
  claim @screen == old @screen

  @floor = floor.bare(@layout, @seed)
}

export fn Mold.dip(edit self, recipe: Recipe, time: F32) {
  // New fiber floats over the mats. It gets into them only by draining.
  claim @screen.spilled == old @screen.spilled and Sheet.on(@screen) == Sheet.on(old @screen)

  @scoop(place => recipe.at(place, time))
}

// Tops the screen up to a dip's depth, with pulp whose strength may vary from place to place.
fn Mold.scoop(edit self, pulp_at: fn(Vec2) -> Vec4) {
  for at, height in @floor {
    room = max(1 - height - measures.depth_of(@screen.cells[at].water), 0)
    fiber = pulp_at(@layout.center_of(at)) * room
    @screen.add(at, measures.water_for(room), measures.fiber_for(fiber))
  }
}

export fn Mold.touch(edit self, touch: Touch, place: Vec2) {
  claim @screen.spilled == old @screen.spilled
  claim if touch is not :pour(_) { @screen.taken == old @screen.taken }
  claim if touch is not :drop { Sheet.on(@screen) == Sheet.on(old @screen) }

  touch.apply(edit @screen, edit @waves, @layout, place)
}

// `tilt` points downhill, and is 1 long at the steepest.
export fn Mold.step(edit self, tilt: Vec2) {
  // The screen drains once, through the mats that it had, and the step ends with what that leaves.
  claim Screen.drain.calls.size == 1
  claim before Screen.drain(sloshed, _) { sloshed.has_only_flowed(old @screen) }
  claim last Screen.drain(drained, _) returned _ and @screen == drained

  // The only other way off the screen is over the rim.
  claim never uses Screen.spill except [Rim.run_off]

  @waves.step(@screen.cells, @floor, tilt)
  drift.carry(edit @screen, @layout, @waves.currents)
  @clumps.gather(edit @screen, @waves.currents)
  @rim.run_off(edit @screen)
  @screen.drain(at => drift.lean_in(@waves.currents[at]))
}

export fn Mold.take_spills(edit self) -> List<Spill> { @rim.report() }

export fn Mold.is_wet(self) -> Bool { @screen.cells.any(cell => cell.water > 0) }

// The first layer is the floating fiber. The second is the depth, the floor and the velocity.
export fn Mold.water_snapshot(self) -> Snapshot {
  snapshot.of(@screen.cells.size, at => {
    (cell, velocity) = (@screen.cells[at], @waves.currents[at].velocity)
    water = vec4(measures.depth_of(cell.water), @floor[at], velocity.x, velocity.y)
    (measures.amounts_of(cell.floating), water)
  })
}

export fn Mold.sheet_snapshot(self) -> Snapshot { Sheet.on(@screen).snapshot() }

// A sheet that has come off the mold, as the page needs it.
pub data Pulled { picture: Snapshot, label: Label }
pub data Label { weight: Int, evenness: Int, tally: Tally }

pub fn Label.describe(self) -> Text { "{@weight} g/m², {@evenness}% even" }

export fn Mold.tally(self) -> Tally {
  claim result.floating == @screen.cells.sum(cell => cell.floating.units())
  claim result.settled == @screen.cells.sum(cell => cell.mat.fiber.units())
  claim result.spilled == @screen.spilled.units()

  Tally.of(@screen)
}

export fn Mold.has_mat(self) -> Bool { @screen.cells.any(cell => cell.mat.fiber.total() > 0) }

// Takes off what has settled, and leaves a bare screen. Whatever still floats runs back to the
// vat.
export fn Mold.pull_sheet(edit self) -> Pulled {
  // All that the light is given comes from the mats, as they lay before the sheet was lifted.
  spec settled = Sheet.on(old @screen)
  claim identical(result.picture, settled.snapshot())
  claim result.label.weight == settled.weight() and result.label.evenness == settled.evenness()

  // The label accounts for all of the fiber, and none is left over for the next sheet.
  spec tally = result.label.tally
  claim tally.floating == 0
    and tally.settled == (old @screen.cells).sum(cell => cell.mat.fiber.units())
  claim tally.settled + tally.spilled == (old @screen.taken).units()
  claim @screen.taken.units() == 0 and every cell in @screen.cells { cell == Cell {} }

  for at in 0..@screen.cells.size {
    invariant every cell in @screen.cells[..at] { cell.floating.units() == 0 }

    @screen.spill(at)
  }

  sheet = Sheet.on(@screen)
  label = Label { weight: sheet.weight(), evenness: sheet.evenness(), tally: @tally() }
  self = Mold(@layout, @seed +% 1)
  Pulled { picture: sheet.snapshot(), label }
}
