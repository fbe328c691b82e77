// The round of a papermaker's work: dip the mold, shake it, and take the sheet to the light.
// Nothing here needs a GPU.
import math { pi }
import shading { Vec2, Vec4, sin, smoothstep, vec2 }
import ./folio { Kept }
import ./hand { Hand, pulp_in }
import ./initials { Initials }
import ./layout { Layout }
import ./line { Line }
import ./mold { Mold, Pulled }
import ./pose { Pose }
import ./pulp { Pulp }
import ./screen { Screen }
import ./status { Phase, Status }
import ./vat { Vat }
import ./vat_water { VatWater }
import ./watermarks { Watermark }
import ./whereabouts { Whereabouts }
import ./wire { Wire }
import ./wiring { Wiring }

pub const step_seconds: F32 = 1.0 / 60.0

// A dip takes this many steps, and the mold fills at the bottom of it.
const dip_steps = 100
const filling_step = 56

const steps_between_drops = 9
const steps_between_plumes = 6

// Wire stays this many cells from the frame.
const wire_margin = vec2(2, 2)

// Where on the screen a pressed tool has got to, and how long it has been down.
data Stroke { at: Vec2, steps: Int }

type Stage = dipping(step: Int) | forming

pub type Order =
  | dip
  | hold_to_light
  | return_to_vat
  | fill_vat(Pulp)
  | fit(Watermark)
  | fit_drawing
  | sign(Initials)

pub type Workshop {
  layout: Layout,
  pub readonly mold: Mold,
  pub readonly wiring: Wiring,
  pub readonly vat_water: VatWater = VatWater(),
  pub readonly line: Line = Line(),
  pub readonly whereabouts: Whereabouts = Whereabouts(),
  stage: Stage = :forming,
  pose: Pose = Pose {},
  stroke: Stroke? = none,

  // Only the first stops while the work is paused, since a dip scoops up the vat as it then is.
  steps: Int = 0,
  loft_steps: Int = 0,
}

// `drawing` is the person's own, from an earlier visit.
pub fn Workshop.new(layout: Layout, seed: u16, take drawing: List<Wire> = []) -> Workshop {
  Workshop { layout, mold: Mold(layout, seed), wiring: Wiring(drawing) }
}

// An F32 would grow too coarse for smooth motion, so the clock starts over every two hours.
fn time_after(steps: Int) -> F32 { F32(steps % (2 * 60 * 60 * 60)) * step_seconds }

fn Workshop.time(self) -> F32 { time_after(@steps) }

pub fn Workshop.loft_time(self) -> F32 { time_after(@loft_steps) }

fn Workshop.is_paused(self) -> Bool { @whereabouts.is_paused }

pub fn Workshop.vat(self) -> Vat {
  Vat { recipe: @vat_water.recipe, time: @time(), pose: @pose, dripping: @vat_water.dripping }
}

pub fn Workshop.status(self) -> Status {
  phase = @phase()
  tally = match phase {
    :lit(sheet) => sheet.label.tally
    :from_folio(_, label) => label.tally
    else => @mold.tally()
  }

  Status {
    phase,
    can_lift: @can_lift(),
    has_wire_left: @wiring.has_wire_left(),
    has_drawing: not @wiring.drawing.is_empty(),
    has_other_sheet: @line.sheets.size > (if phase is :from_folio(_, _) { 0 } else { 1 }),
    pulp: @vat_water.pulp,
    figure: @wiring.figure,
    tally: tally.in_percent(),
  }
}

// A copy of the sheet that's at the light.
pub fn Workshop.in_hands(self) -> Pulled? {
  if not @whereabouts.is_at_light() { return none }
  if @whereabouts.borrowed() is some(kept) { return kept.leaf.sheet }
  Pulled { picture: @line.pictures[@line.held], label: @line.sheets[@line.held].label }
}

fn Workshop.phase(self) -> Phase {
  if not @whereabouts.is_at_light() { return @phase_at_vat() }
  kept = @whereabouts.borrowed() else return :lit(@line.sheets[@line.held])
  :from_folio(kept.key, kept.leaf.sheet.label)
}

// How far the work on the screen has got, even if they're at the light.
pub fn Workshop.phase_at_vat(self) -> Phase {
  match @stage {
    :dipping(_) => :dipping
    :forming if @mold.is_wet() => :draining
    :forming => if @mold.has_mat() { :drained } else { :bare }
  }
}

pub fn Workshop.obey(edit self, order: Order) {
  // A fresh screen or line would balance, but it would have lost the work. Only lifting makes one.
  claim never uses Screen.new except [Workshop.hold_to_light]
  claim never uses Line.new

  // No order changes the drawing, and one puts it back on the screen.
  claim identical(@wiring.drawing, old @wiring.drawing)
  claim if order is :fit_drawing and not @wiring.drawing.is_empty() {
    @wiring.figure is :own and identical(@wiring.wires(), @wiring.drawing)
  }

  // Only signing changes the initials. It changes nothing else but the mold, where it moves no
  // fiber.
  claim if order is :sign(letters) {
    identical(self, Workshop { ..old self, wiring: @wiring, mold: @mold })
      and @wiring.is_signed(old @wiring, initials.wires(letters, @layout))
      and @mold.has_screen_of(old @mold)
  } else {
    identical(@wiring.signature, old @wiring.signature)
  }

  // Paused work stays paused until they go back to the vat, and nothing is lifted from it.
  claim if old @is_paused() and order is not :dip | :return_to_vat {
    @is_paused() and @stage == old @stage
  }

  claim if old @is_paused() { @line.has_sheets_of(old @line) }
  claim if old @is_paused() and order is :hold_to_light { identical(self, old self) }

  match order {
    :dip => @dip()
    :hold_to_light => @hold_to_light()
    :return_to_vat => @return_to_vat()
    :fill_vat(pulp) => @vat_water.fill(pulp)
    :fit(watermark) => @fit(watermark)
    :fit_drawing => @fit_drawing()
    :sign(letters) => @sign(letters)
  }
}

fn Workshop.fit(edit self, watermark: Watermark) {
  @wiring.fit(watermark)
  @rewire()
}

fn Workshop.fit_drawing(edit self) {
  if @wiring.drawing.is_empty() { return }
  @wiring.fit_drawing()
  @rewire()
}

// Initials are wires too, so they mark only the fiber that has yet to settle.
fn Workshop.sign(edit self, letters: Initials) {
  @wiring.sign(initials.wires(letters, @layout))
  @rewire()
}

fn Workshop.rewire(edit self) {
  @mold.remove_wires()
  @lay_wires()
}

// The wires stay on the mold from one sheet to the next.
fn Workshop.lay_wires(edit self) {
  @mold.add_wires(@wiring.wires())
  @mold.add_wires(@wiring.signature)
}

// Whether the screen and the line are as they were, with all that shapes the next sheet.
spec fn Workshop.has_work_of(self, before: Workshop) -> Bool {
  identical(@mold, before.mold)
    and identical(@wiring, before.wiring)
    and identical((@stage, @pose, @steps), (before.stage, before.pose, before.steps))
    and identical(@vat_water, before.vat_water)
    and @line.has_sheets_of(before.line)
}

// The folio has opened.
pub fn Workshop.pause(edit self) {
  claim @has_work_of(old self) and @is_paused()
  claim @whereabouts.is_at_light() == old @whereabouts.is_at_light()

  @whereabouts.pause()
}

// The folio has closed. If that leaves them at the light, the work waits until they come back.
pub fn Workshop.resume(edit self) {
  claim @has_work_of(old self)
  claim if old @whereabouts.is_at_light() { identical(self, old self) } else { not @is_paused() }

  if not @whereabouts.is_at_light() { @return_to_vat() }
}

// The folio covers the picture, so there's no rise to the light to be seen.
pub fn Workshop.borrow(edit self, kept: Kept) {
  claim @has_work_of(old self) and @is_paused()
  claim identical(@in_hands(), some(kept.leaf.sheet))

  @whereabouts.borrow(kept)
  @line.hang_all()
}

pub fn Workshop.give_up(edit self, key: Str) {
  claim @has_work_of(old self) and @is_paused() == old @is_paused()

  @whereabouts.give_up(key)
}

fn Workshop.return_to_vat(edit self) {
  // The work goes on from where it was.
  claim @has_work_of(old self) and not @is_paused() and not @whereabouts.is_at_light()

  @whereabouts.return_to_vat()
}

// A second dip lays more fiber over the first.
fn Workshop.dip(edit self) {
  @return_to_vat()
  if @stage is not :dipping(_) { @stage = :dipping(0) }
}

// If the screen is bare, this only goes to look at the sheets that are already made.
fn Workshop.hold_to_light(edit self) {
  // A new sheet's picture is the mold's, and hangs on the same peg as its label.
  claim if not old @is_paused() and old @can_lift() and old @mold.has_mat() {
    identical(@line.pictures[@line.held], old @mold.sheet_snapshot())
      and last Mold.pull_sheet returned sheet
      and @line.sheets[@line.held].label == sheet.label
      and Line.add.calls.size == 1
  } else {
    identical(@line, old @line)
  }

  if @is_paused() or not @can_lift() { return }
  @whereabouts.go_to_light()
  if not @mold.has_mat() { return }
  @line.add(@mold.pull_sheet())
  @lay_wires()
}

fn Workshop.is_forming_at_vat(self) -> Bool {
  @stage is :forming and not @whereabouts.is_at_light()
}

fn Workshop.can_lift(self) -> Bool {
  @is_forming_at_vat() and (@mold.has_mat() or not @line.sheets.is_empty())
}

pub fn Workshop.step(edit self, hand: Hand) {
  claim Mold.step.calls.size <= 1
  claim never uses Screen.new
  claim never uses Line.new
  claim identical(@wiring.signature, old @wiring.signature)

  // Only laying wire changes the drawing, which is then all that was on the screen and one piece.
  // A press that takes over from the apprentice lays none.
  claim if identical(@wiring.wires(), old @wiring.wires()) {
    identical(@wiring.drawing, old @wiring.drawing) and @wiring.figure == old @wiring.figure
  } else {
    hand.is_pressed
      and hand.tool is :wire
      and not hand.is_taking_over
      and @wiring.wires().size == old @wiring.wires().size + 1
      and identical(@wiring.wires()[..old @wiring.wires().size], old @wiring.wires())
      and identical(@wiring.drawing, @wiring.wires())
  }

  // While the screen is drawn out of its place, nothing touches it, and no stroke is under way.
  claim if @line.raised() > 0 {
    Mold.touch never called and identical(@wiring.wires(), old @wiring.wires()) and @stroke is none
  }

  // Paused work stands still, whatever the hand does.
  claim @is_paused() == old @is_paused()
  claim if @is_paused() {
    @has_work_of(old self) and @whereabouts.is_at_light() == old @whereabouts.is_at_light()
  }

  @loft_steps += 1
  is_at_light = @whereabouts.is_at_light()
  has_taken_down = @line.step(is_at_light, hand, holds_other: @whereabouts.borrowed() is not none)
  if has_taken_down or @line.raised() == 0 { @whereabouts.put_away() }
  if @is_paused() { return @end_stroke() }

  @steps += 1
  @vat_water.blend()
  @move_mold(if is_at_light { Vec2.zero() } else { hand.tilt() })
  is_in_reach = @is_forming_at_vat() and @line.raised() == 0
  if hand.is_pressed and is_in_reach { @use_tool(hand) } else { @stroke = none }

  is_wet = @mold.is_wet()
  if is_wet { @mold.step(@pose.tilt) }
  if @steps % steps_between_plumes == 0 { @vat_water.add_plumes(@mold.take_spills(), @steps) }
  @vat_water.ripple(is_wet)
}

// A tool that's still pressed begins again at the next step, wherever it is then.
pub fn Workshop.end_stroke(edit self) { @stroke = none }

fn Workshop.move_mold(edit self, tilt: Vec2) {
  var wanted = Pose { tilt }
  if @stage is :dipping(step) {
    if step == filling_step { @mold.dip(@vat_water.recipe, @time()) }
    wanted = dipping_pose(F32(step) / F32(dip_steps))
    @stage = if step < dip_steps { :dipping(step + 1) } else { :forming }
  }

  @pose = Pose { tilt: @pose.tilt.mix(wanted.tilt, 0.2), sunk: wanted.sunk }
}

fn Workshop.use_tool(edit self, hand: Hand) {
  place = @pose.on_screen(hand.at)
  stroke = @stroke else Stroke { at: place, steps: 0 }
  @stroke = Stroke { at: place, steps: stroke.steps + 1 }
  match hand.tool {
    :tilt => {}
    :stir => @mold.touch(:stir(place - stroke.at), place)
    :drip => if stroke.steps % steps_between_drops == 0 { @drip(hand.at) }
    :wire => if not hand.is_taking_over { @draw_wire(stroke, place) }
    else => if pulp_in(hand.tool) is some(amounts) { @pour(amounts, stroke.at, place) }
  }
}

fn Workshop.drip(edit self, seen: Vec2) {
  @mold.touch(:drop, @pose.on_screen(seen))
  @vat_water.add_ring(seen)
}

// A quick hand spreads the same pulp along its whole path.
fn Workshop.pour(edit self, amounts: Vec4, from: Vec2, to: Vec2) {
  for k in 1..=4 { @mold.touch(:pour(amounts), from.mix(to, F32(k) / 4)) }
}

fn Workshop.draw_wire(edit self, stroke: Stroke, to: Vec2) {
  // The stroke stays where it was until there's enough for a piece, so a slow hand wastes no wire.
  if stroke.steps > 0 and (to - stroke.at).length() < 1 {
    @stroke = stroke
    return
  }

  if not @wiring.has_wire_left() { return }

  // A tap leaves a dot, which needs a little length to be drawn.
  drawn = Wire { from: stroke.at, to: to + vec2(0.01, 0) }
  wire = drawn.within(wire_margin, @layout.size() - wire_margin) else return
  @wiring.lay(wire)
  @mold.add_wires([wire])
}

pub fn Workshop.take_new_drawing(edit self) -> List<Wire>? { @wiring.take_new_drawing() }

// The near edge goes in first, and comes out first, which sends a wave across to the far side.
fn dipping_pose(progress: F32) -> Pose {
  Pose {
    tilt: vec2(0.15, 1) * (sin(progress * 2 * pi) * 0.85),
    sunk: smoothstep(0, 0.45, progress) * smoothstep(0.95, 0.55, progress),
  }
}
