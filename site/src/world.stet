// A papermaker's vat and mold. app.stet calls these methods.
import browser
import graphics as g
import shading { Vec2, smoothstep, vec2 }
import ./field
import ./layout
import ./mold { Mold }
import ./pool { Pool }
import ./pose { Pose }
import ./pulp { Pulp }
import ./scene
import ./vat { Vat }

pub const step_seconds: F32 = 1.0 / 60.0

pub type World {
  mold: Mold,
  pool: Pool,
  pose: Pose = Pose {},
  time: F32 = 0,
  window: Vec2 = vec2(960, 600),
  wanted_tilt: Vec2 = Vec2.zero(),
}

pub fn World.new(seed: u16) -> World {
  var fresh = Mold(layout.full, seed)
  fresh.dip(Pulp.tide.recipe, 0)
  World { mold: fresh, pool: Pool() }
}

pub fn World.resize(edit self, window: Vec2) { @window = window }

// `at` runs from (0, 0) to (1, 1) across the window.
pub fn World.point(edit self, at: Vec2, is_pressed: Bool) {
  @wanted_tilt = if is_pressed { at * 2 - 1 } else { Vec2.zero() }
}

pub fn World.step(edit self) {
  @time += step_seconds
  @pose.tilt = @pose.tilt.mix(@wanted_tilt, 0.2)
  @mold.step(@pose.tilt)
}

pub fn World.draw(self, canvas: HTMLCanvasElement) {
  field.load(@pool.floating, @pool.water, @mold.water_snapshot())
  field.load(@pool.settled, @pool.grain, @mold.mat_snapshot())
  frame = g.Frame.new(canvas)
  camera = scene.camera_for(@window)
  pixel_size = camera.size.y / F32(frame.height)
  vat = Vat { recipe: Pulp.tide.recipe, time: @time, pose: @pose, dripping: 1 }
  pool = @pool
  frame.render_to_screen(shading.black, (edit pass) => {
    pass.camera = camera
    pass.fill(pixel => scene.color_at(pixel.position_2d(), vat, pool, pixel_size))
  })
}
