// A papermaker's vat and mold. app.stet calls these methods.
import browser
import graphics as g
import shading { Vec2, smoothstep, vec2 }
import ./camera
import ./layout
import ./mold { Mold }
import ./painter { Painter }
import ./pose { Pose }
import ./pulp { Pulp }
import ./vat { Vat }

pub const step_seconds: F32 = 1.0 / 60.0

pub type World {
  mold: Mold,
  painter: Painter,
  undrawn_steps: Size = 0,
  pose: Pose = Pose {},
  time: F32 = 0,
  window: Vec2 = vec2(960, 600),
  wanted_tilt: Vec2 = Vec2.zero(),
}

pub fn World.new(seed: u16) -> World {
  var fresh = Mold(layout.full, seed)
  fresh.dip(Pulp.tide.recipe, 0)
  World { mold: fresh, painter: Painter() }
}

pub fn World.resize(edit self, window: Vec2) { @window = window }

// `at` runs from (0, 0) to (1, 1) across the window.
pub fn World.point(edit self, at: Vec2, is_pressed: Bool) {
  @wanted_tilt = if is_pressed { at * 2 - 1 } else { Vec2.zero() }
}

pub fn World.step(edit self) {
  @time += step_seconds
  @undrawn_steps += 1
  @pose.tilt = @pose.tilt.mix(@wanted_tilt, 0.2)
  @mold.step(@pose.tilt)
}

pub fn World.draw(edit self, canvas: HTMLCanvasElement) {
  view = camera.for_window(@window)
  vat = Vat { recipe: Pulp.tide.recipe, time: @time, pose: @pose, dripping: 1 }
  @painter.follow(@mold, vat, view, replace(edit @undrawn_steps, 0))
  @painter.draw(g.Frame.new(canvas), vat, view)
}
