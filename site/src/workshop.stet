// The round of a papermaker's work: dip the mold, shake it, and take the sheet to the light.
// Nothing here needs a GPU.
import math { pi }
import shading { Vec2, saturate, sin, smoothstep, vec2 }
import ./layout { Layout }
import ./mold { Mold, Pulled }
import ./pose { Pose }
import ./pulp { Pulp, Recipe }
import ./vat { Vat }
import ./watermarks { Watermark }
import ./wire { Wire }

pub const step_seconds: F32 = 1.0 / 60.0

// A dip takes this many steps, and the mold fills at the bottom of it.
const dip_steps = 100
const filling_step = 56

pub type Stage = dipping(step: Int) | forming | at_light

// `recipe` is what's in the vat, which follows `pulp` gradually. `pulled` holds the sheets that
// haven't been collected yet.
pub type Workshop {
  pub readonly mold: Mold,
  pub readonly stage: Stage = :forming,
  pub readonly pulp: Pulp = :tide,
  recipe: Recipe = Pulp.tide.recipe,
  pub readonly wires: List<Wire> = [],
  pose: Pose = Pose {},
  dripping: F32 = 0,
  steps: Int = 0,
  pulled: List<Pulled> = [],
}

pub fn Workshop.new(layout: Layout, seed: u16) -> Workshop { Workshop { mold: Mold(layout, seed) } }

// An F32 would grow too coarse for smooth motion, so the clock starts over every two hours.
pub fn Workshop.time(self) -> F32 { F32(@steps % (2 * 60 * 60 * 60)) * step_seconds }

pub fn Workshop.vat(self) -> Vat {
  Vat { recipe: @recipe, time: @time(), pose: @pose, dripping: @dripping }
}

pub fn Workshop.collect_sheets(edit self) -> List<Pulled> { replace(edit @pulled, []) }

// The wires stay on the mold from one sheet to the next.
pub fn Workshop.fit(edit self, watermark: Watermark) {
  @wires = watermark.wires()
  @mold.remove_wires()
  @mold.add_wires(@wires)
}

// A second dip lays more fiber over the first.
pub fn Workshop.dip(edit self) {
  if @stage is not :dipping(_) { @stage = :dipping(0) }
}

// A bare screen has nothing to show, so this is refused until some fiber has settled.
pub fn Workshop.hold_to_light(edit self) {
  if not @can_lift() { return }
  @pulled.push(@mold.pull_sheet())
  @mold.add_wires(@wires)
  @stage = :at_light
}

pub fn Workshop.can_lift(self) -> Bool { @stage is :forming and @mold.has_mat() }

pub fn Workshop.return_to_vat(edit self) {
  if @stage is :at_light { @stage = :forming }
}

// `tilt` is the way that the hands are trying to tip the mold.
pub fn Workshop.step(edit self, tilt: Vec2) {
  @steps += 1
  var wanted = Pose { tilt }
  if @stage is :dipping(step) {
    if step == filling_step { @mold.dip(@recipe, @time()) }
    wanted = dipping_pose(F32(step) / F32(dip_steps))
    @stage = if step < dip_steps { :dipping(step + 1) } else { :forming }
  }

  @pose = Pose { tilt: @pose.tilt.mix(wanted.tilt, 0.2), sunk: wanted.sunk }
  is_wet = @mold.is_wet()
  if is_wet { @mold.step(@pose.tilt) }
  @dripping = saturate(@dripping + (if is_wet { 0.05 } else { -0.01 }))
}

// The near edge goes in first, and comes out first, which sends a wave across to the far side.
fn dipping_pose(progress: F32) -> Pose {
  Pose {
    tilt: vec2(0.15, 1) * (sin(progress * 2 * pi) * 0.85),
    sunk: smoothstep(0, 0.45, progress) * smoothstep(0.95, 0.55, progress),
  }
}
