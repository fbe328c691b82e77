import ./folio
import ./tally { Tally }

fn small_workshop() -> Workshop { Workshop(Layout { width: 44, height: 32 }, 1) }

fn Workshop.run(edit self, seconds: Int) {
  for _ in 0..seconds * 60 { @step(Hand {}) }
}

test "a dip fills the mold, which then drains" {
  var workshop = small_workshop()
  workshop.dip()
  workshop.run(2)
  expect workshop.is_forming_at_vat() and workshop.mold.is_wet()
  workshop.run(20)
  expect not workshop.mold.is_wet() and workshop.can_lift()
}

test "a bare screen makes no sheet" {
  var workshop = small_workshop()
  workshop.hold_to_light()
  expect workshop.is_forming_at_vat() and workshop.line.sheets.is_empty()

  workshop.dip()
  workshop.run(3)
  for order in [Order.hold_to_light, Order.return_to_vat, Order.hold_to_light] {
    workshop.obey(order)
  }

  expect workshop.whereabouts.is_at_light() and workshop.line.sheets.size == 1
}

test "the figures are the mold's at the vat, and the held sheet's at the light" {
  var workshop = small_workshop()
  workshop.dip()
  workshop.run(3)
  wet = workshop.status().tally
  workshop.hold_to_light()
  lifted = workshop.status().tally
  expect wet.floating > 50 and lifted.floating == 0 and (lifted.settled - wet.settled).abs() <= 1

  workshop.obey(:return_to_vat)
  expect workshop.status().tally == Tally {}
  workshop.dip()
  workshop.run(20)
  workshop.hold_to_light()
  workshop.run(2)
  expect workshop.status().tally.settled > lifted.settled + 30

  workshop.step(Hand { at: line.peg_place(0) + vec2(0, 8), is_pressed: true })
  expect workshop.status().tally == lifted
}

fn weight_after(dips: Int, seconds: Int) -> Int {
  var workshop = small_workshop()
  for _ in 0..dips {
    workshop.dip()
    workshop.run(seconds)
  }

  workshop.hold_to_light()
  expect workshop.whereabouts.is_at_light() and not workshop.mold.has_mat()
  workshop.line.sheets[0].label.weight
}

test "a sheet that's lifted early is thinner, and one that's dipped twice is thicker" {
  finished = weight_after(1, 20)
  expect weight_after(1, 3) < finished / 2
  expect weight_after(2, 20) > finished * 3 / 2
}

// Holds a tool down for some steps, while it moves between two places on the screen.
fn Workshop.drag(edit self, tool: hand.Tool, from: Vec2, to: Vec2, steps: Int) {
  for step in 0..=steps {
    place = from.mix(to, F32(step) / F32(steps))
    @step(Hand { tool, at: @pose.in_scene(place), is_pressed: true })
  }

  @step(Hand {})
}

// Waits for the screen to drain, and returns the amount of each color that settled in a cell.
fn Workshop.settled_at(edit self, x: Int, y: Int) -> Vec4 {
  while @mold.is_wet() { @step(Hand {}) }
  found = @mold.sheet_snapshot()[@layout.index(x, y) * 8..]
  shading.vec4(found[0], found[1], found[2], found[3])
}

fn dipped_for(seconds: Int) -> Workshop {
  var workshop = small_workshop()
  workshop.obey(:fill_vat(:cotton))
  workshop.dip()
  workshop.run(seconds)
  workshop
}

// The share of the cotton that's left where a drop lands, some seconds after a dip begins.
fn left_after_drop(seconds: Int) -> F32 {
  var dripped = dipped_for(seconds), untouched = dipped_for(seconds)
  dripped.drag(:drip, vec2(26.5, 16.5), vec2(26.5, 16.5), 1)
  dripped.settled_at(26, 16).x / untouched.settled_at(26, 16).x
}

test "an early drop mostly heals, and a late one leaves a tear" {
  expect left_after_drop(2) > 0.7
  expect left_after_drop(20) < 0.5
}

test "each jug pours its own color, where it's held" {
  for k, tool in [hand.Tool.indigo, hand.Tool.madder, hand.Tool.weld] {
    var workshop = dipped_for(6)
    workshop.drag(tool, vec2(12, 16), vec2(14, 16), 20)
    (near, far) = (workshop.settled_at(13, 16), workshop.settled_at(34, 16))
    expect [near.y, near.z, near.w][k] > 0.3 and [far.y, far.z, far.w][k] < 0.06
  }
}

test "stirring carries color along with the finger" {
  var stirred = dipped_for(2), still = dipped_for(2)
  stirred.drag(:indigo, vec2(14, 16), vec2(14, 16), 10)
  still.drag(:indigo, vec2(14, 16), vec2(14, 16), 10)
  stirred.drag(:stir, vec2(12, 16), vec2(32, 16), 45)
  expect stirred.settled_at(27, 16).y > still.settled_at(27, 16).y + 0.05
}

test "stirring a bare screen doesn't swirl a dip that comes ten seconds later" {
  var stirred = small_workshop(), still = small_workshop()
  stirred.drag(:stir, vec2(12, 16), vec2(32, 16), 10)
  still.drag(:stir, vec2(-32, 16), vec2(-12, 16), 10)
  expect next_dip_at_middle(edit stirred) == next_dip_at_middle(edit still)
}

fn next_dip_at_middle(edit workshop: Workshop) -> Vec4 {
  workshop.run(10)
  workshop.dip()
  workshop.run(2)
  workshop.settled_at(22, 16)
}

test "a wire that's drawn by hand marks the next sheet too" {
  var marked = small_workshop(), plain = small_workshop()
  marked.drag(:wire, vec2(12, 16.5), vec2(32, 16.5), 100)
  plain.drag(:stir, vec2(12, 16.5), vec2(32, 16.5), 100)
  expect 15 < marked.wiring.wires().size < 25
  expect second_sheet(edit marked) < second_sheet(edit plain) * 0.75
}

test "a drawing that's put back makes the same sheet as one that never left" {
  var swapped = small_workshop(), kept = small_workshop()
  swapped.drag(:wire, vec2(12, 16.5), vec2(32, 16.5), 10)
  kept.drag(:wire, vec2(12, 16.5), vec2(32, 16.5), 10)
  for order in [Order.fit(:fern), :fit(:sun), :fit_drawing] { swapped.obey(order) }
  expect swapped.mold.water_snapshot() == kept.mold.water_snapshot()
  expect second_sheet(edit swapped) == second_sheet(edit kept)
}

fn second_sheet(edit workshop: Workshop) -> F32 {
  workshop.obey(:fill_vat(:cotton))
  workshop.dip()
  workshop.run(3)
  workshop.hold_to_light()
  workshop.dip()
  workshop.run(3)
  workshop.settled_at(25, 16).x
}

fn Workshop.has_wire_at(self, place: Vec2) -> Bool {
  @wiring.wires().any(wire => wire.height_at(place) > 0.2)
}

test "a quick stroke that runs off the screen lays wire as far as the edge" {
  var workshop = small_workshop()
  workshop.drag(:wire, vec2(20, 16), vec2(-10, 16), 1)
  expect workshop.has_wire_at(vec2(10, 16))
}

// A press may land well outside the screen.
type Coordinate = Int where -20 <= it <= 60
type Move = give(Order) | drag(hand.Tool, Coordinate, Coordinate, Coordinate, Coordinate)

// The Screen's account is proved. This tries the code around it, which isn't.
test "whatever is done, the screen drains in the end and the sheet is what settled" (
  moves: List<Move>,
) {
  set_time_limit(5m)
  var workshop = Workshop(Layout { width: 20, height: 18 }, 1)
  workshop.dip()
  workshop.run(2)
  for move in moves[..min(moves.size, 12)] {
    match move {
      :give(order) => workshop.obey(order)
      :drag(tool, x, y, to_x, to_y) =>
        workshop.drag(tool, vec2(F32(x), F32(y)), vec2(F32(to_x), F32(to_y)), 8)
    }
  }

  workshop.run(2)
  for _ in 0..120 {
    if workshop.mold.is_wet() { workshop.run(1) }
  }

  tally = workshop.mold.tally()
  expect not workshop.mold.is_wet() and tally.floating == 0

  var pictured: F64 = 0
  for at, number in workshop.mold.sheet_snapshot() {
    if at % 8 < 4 { pictured += number }
  }

  expect pictured.is_near(F64(tally.settled) / 1_000_000, 0.01)
}

type Pace = Int where 1 <= it <= 6

test "at any pace, wire lies all along a stroke and nowhere else, and stays off the frame" (
  start: (Coordinate, Coordinate),
  end: (Coordinate, Coordinate),
  steps: Pace,
) {
  var workshop = small_workshop()
  (from, to) = (vec2(F32(start.0), F32(start.1)), vec2(F32(end.0), F32(end.1)))
  workshop.drag(:wire, from, to, steps)
  for k in 0..=40 {
    place = from.mix(to, F32(k) / 40)
    expect workshop.layout.inset(place) < 3 or workshop.has_wire_at(place)
  }

  stroke = Wire { from, to }
  for wire in workshop.wiring.wires() {
    for tip in [wire.from, wire.to] {
      expect stroke.height_at(tip) > 0.5 and workshop.layout.inset(tip) > 1.9
    }
  }
}

test "the page is told when the wire runs out" {
  var workshop = small_workshop()
  workshop.drag(:wire, vec2(12, 16), vec2(32, 16), 10)
  with_wire = workshop.status()
  while workshop.wiring.wires().size < wiring.most_wires {
    workshop.drag(:wire, vec2(12, 16), vec2(32, 16), 10)
  }

  expect workshop.status() != with_wire
}

test "the hint offers wire just when a press would lay some, and again once a figure is picked" {
  watermark = each(Watermark.bare, Watermark.moth)
  var workshop = small_workshop()
  for presses in [wiring.most_wires + 1, 1] {
    workshop.obey(:fit(watermark))
    expect workshop.status().hint(:wire) == hand.Tool.wire.hint
    for _ in 0..presses {
      is_offered = workshop.status().hint(:wire) == hand.Tool.wire.hint
      pieces = workshop.wiring.wires().size
      workshop.drag(:wire, vec2(20, 16), vec2(20, 16), 1)
      expect is_offered == (workshop.wiring.wires().size > pieces)
      expect workshop.status().hint(:drip) == hand.Tool.drip.hint
    }
  }
}

fn kept_sheet() -> Kept {
  label = mold.Label { weight: 73, evenness: 84, tally: Tally { settled: 9, spilled: 1 } }
  Kept {
    key: "a",
    leaf: Frozen.of(folio.Leaf { serial: 1, sheet: Pulled { picture: [1], label } }),
  }
}

fn Workshop.choose_kept(edit self) {
  @pause()
  @borrow(kept_sheet())
  @resume()
}

fn Workshop.finish_sheet(edit self) -> Pulled? {
  @run(20)
  @obey(:hold_to_light)
  @in_hands()
}

// The pulp in the vat is still changing, and the screen is bare, under water, or draining.
test "whatever is done with a folio sheet in my hands, the work comes out as if it hadn't been" {
  set_time_limit(5m)
  (steps, tool) = (each(10, 56, 90, 180), each(hand.Tool.tilt, :drip, :wire, :madder))
  var looked_in = dipped_for(0), plain = dipped_for(0)
  for _ in 0..steps {
    looked_in.step(Hand {})
    plain.step(Hand {})
  }

  looked_in.choose_kept()
  for _ in 0..100 {
    looked_in.step(Hand { tool, at: vec2(-70, -42), is_pressed: true, lean: vec2(0.7, 0) })
  }

  looked_in.obey(:hold_to_light)
  looked_in.run(3)
  expect looked_in.status().phase.describe() == "From the folio: 73 g/m², 84% even"
  expect looked_in.status().tally == Tally { settled: 90, spilled: 10 }
  expect looked_in.in_hands() == kept_sheet().leaf.sheet and looked_in.line.sheets.is_empty()

  looked_in.obey(:return_to_vat)
  expect looked_in.finish_sheet() == plain.finish_sheet() and looked_in.wiring.wires().is_empty()
  expect looked_in.status().phase.describe().starts_with("Sheet 1: ")
}

test "a sheet that's taken down takes the place of the folio's, and the work still waits" {
  var workshop = dipped_for(3)
  first = workshop.finish_sheet()
  workshop.obey(:dip)
  workshop.run(3)
  wet = workshop.mold.tally()
  workshop.choose_kept()
  workshop.step(Hand { at: line.peg_place(3) + vec2(0, 8), is_pressed: true })
  workshop.run(1)
  expect workshop.status().phase is :from_folio(_, _) and workshop.line.sheets[0].hung == 1

  workshop.step(Hand { at: line.peg_place(0) + vec2(0, 8), is_pressed: true })
  workshop.run(1)
  expect workshop.in_hands() == first and workshop.line.sheets[0].hung == 0
  expect workshop.mold.tally() == wet and wet.floating > 0

  workshop.obey(:dip)
  workshop.run(1)
  expect workshop.status().phase is :dipping and workshop.mold.tally().settled > wet.settled
}

test "Dip with a folio sheet in my hands goes on with a dip that was under way" {
  var looked_in = dipped_for(1), plain = dipped_for(1)
  looked_in.choose_kept()
  looked_in.obey(:dip)
  expect looked_in.finish_sheet() == plain.finish_sheet()
}

test "a discarded sheet leaves me where I was before I chose any" {
  was_at_light = each(false, true)
  var workshop = dipped_for(1)
  if was_at_light { _ = workshop.finish_sheet() }
  before = workshop.status()
  for _ in 0..each(1, 2) { workshop.choose_kept() }
  workshop.give_up("another")
  expect workshop.status().phase is :from_folio(_, _)

  workshop.pause()
  workshop.give_up("a")
  workshop.resume()
  expect workshop.status().phase.describe() == before.phase.describe()

  // By now the line's sheet has come down again, or the dip has gone on.
  workshop.run(2)
  expect (workshop.status() == before) == was_at_light
}

test "at the light, the hint offers another sheet only if there's one on the line" {
  alone = "Press the sheet to look closer."
  with_others = "Press the sheet to look closer, or take another from the line."
  var workshop = small_workshop()
  workshop.choose_kept()
  expect workshop.status().hint(:tilt) == alone

  workshop.obey(:dip)
  _ = workshop.finish_sheet()
  expect workshop.status().hint(:tilt) == alone

  // Sheet 1 hangs on the line while the folio's is held, until it's taken down again.
  workshop.choose_kept()
  expect workshop.status().hint(:tilt) == with_others
  workshop.step(Hand { at: line.peg_place(0) + vec2(0, 8), is_pressed: true })
  expect workshop.status().hint(:tilt) == alone

  workshop.obey(:dip)
  _ = workshop.finish_sheet()
  expect workshop.status().hint(:tilt) == with_others
}

type Change = give(Order) | make_sheet | draw(Coordinate) | borrow
type Changes = List<Change> where it.size <= 10

test "whatever is done, the screen has its wires and the last initials, and no others" (
  changes: Changes,
) {
  set_time_limit(5m)
  var workshop = small_workshop(), letters: Initials = "Q"
  workshop.obey(:sign(letters))
  for change in changes {
    match change {
      :give(order) => workshop.obey(order)
      :make_sheet => {
        workshop.obey(:dip)
        workshop.run(2)
        workshop.obey(:hold_to_light)
      }
      :draw(x) => workshop.drag(:wire, vec2(F32(x), 10), vec2(20, 20), 2)
      :borrow => workshop.choose_kept()
    }

    if change is :give(:sign(typed)) { letters = typed }
    var model =
      Mold(workshop.layout, u16(1 + (workshop.line.sheets.map(sheet => sheet.number).max() else 0)))
    model.add_wires(initials.wires(letters, workshop.layout) + workshop.wiring.wires())
    expect floor_of(workshop.mold) == floor_of(model)
  }
}

fn floor_of(mold: Mold) -> List<F32> { mold.water_snapshot().chunks(8).map(cell => cell[5]) }

fn sheet_signed(at_first: Initials, once_drained: Initials) -> Pulled? {
  var workshop = small_workshop()
  workshop.obey(:sign(at_first))
  workshop.dip()
  workshop.run(20)
  workshop.obey(:sign(once_drained))
  workshop.finish_sheet()
}

test "initials that are changed once a sheet has drained leave it as it settled" {
  expect sheet_signed("A", "A") != sheet_signed("", "")
  expect sheet_signed("A", "") == sheet_signed("A", "A")
  expect sheet_signed("", "A") == sheet_signed("", "")
}

test "initials are no part of the drawing, and use none of its wire" {
  var workshop = small_workshop(), taps = 0
  workshop.obey(:sign("AB"))
  expect not workshop.status().has_drawing and workshop.status().figure == :watermark(:bare)
  while workshop.status().has_wire_left {
    workshop.drag(:wire, vec2(20, 16), vec2(20, 16), 1)
    taps += 1
  }

  expect taps == 4000 and workshop.wiring.drawing.size == 4000

  // With no wire left to draw with, they can still be changed.
  before = floor_of(workshop.mold)
  workshop.obey(:sign("C"))
  expect floor_of(workshop.mold) != before
}
