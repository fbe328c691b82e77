// Draws the vat and the mold, from the bottom up.
import gpu
import graphics as g
import shading { Camera2d, Rgb, Vec2, smoothstep, vec2 }
import ./dyes
import ./field { Field }
import ./floaters
import ./frame
import ./layout { full }
import ./mold { Mold }
import ./paper { Paper }
import ./plume { Plume }
import ./pool { Pool }
import ./pose { Pose }
import ./ring { Ring }
import ./strand { Strand }
import ./vat { Vat }
import ./wire { Wire }
import ./workshop { Workshop }

// The mat changes slowly, so it needn't be copied to the GPU at every step.
const steps_between_mats = 3

pub type Painter {
  floating: Field,
  water: Field,
  paper: Paper,
  floaters: gpu.Buffer<Strand>,
  laid: gpu.Buffer<Strand>,
  adrift: gpu.Buffer<Strand>,
  mat_age: Size = steps_between_mats,
}

pub fn Painter.new() -> Painter {
  Painter {
    floating: Field(),
    water: Field(),
    paper: Paper(),
    floaters: floaters.new(),
    laid: gpu.Buffer.filled_by(36_000, _ => Strand {}),
    adrift: gpu.Buffer.filled_by(14_000, _ => Strand {}),
  }
}

// Catches up with a mold that has moved on by some steps.
pub fn Painter.follow(edit self, mold: Mold, vat: Vat, view: Camera2d, steps: Size) {
  // A fast display has frames between steps.
  if steps == 0 { return }
  field.load(@floating, @water, mold.water_snapshot())
  @mat_age += steps
  if @mat_age >= steps_between_mats {
    @paper.load(mold.sheet_snapshot())
    @paper.lay(edit @laid)
    @mat_age = 0
  }

  floaters.drift(edit @floaters, @floating, @water, F32(steps), vat.time)
  @adrift.each((k, edit strand) => { strand = vat.strand(k, view) })
}

// `overlay` is what `draw_overlay` drew for this frame.
pub fn Painter.draw(
  self,
  edit pass: g.RenderPass,
  workshop: Workshop,
  overlay: g.Texture,
  pixel_size: F32,
) {
  vat = workshop.vat()
  pool = Pool { floating: @floating, water: @water, settled: @paper.fiber, overlay, time: vat.time }
  @draw_vat(edit pass, vat, pixel_size)
  draw_plumes(edit pass, workshop.vat_water.plumes)
  draw_mold(edit pass, pool, vat.pose, pixel_size)
  @draw_floaters(edit pass, vat.pose, pixel_size)
  draw_rings(edit pass, workshop.vat_water.rings)
}

fn Painter.draw_vat(self, edit pass: g.RenderPass, vat: Vat, pixel_size: F32) {
  pass.fill(pixel => vat.color_at(pixel.position_2d()))
  pass.draw_quads(
    @adrift,
    :alpha,
    strand => strand.quad(),
    (pixel, strand) => vat.strand_color(strand).with_alpha(strand.cover(pixel, pixel_size)),
  )
}

fn draw_plumes(edit pass: g.RenderPass, plumes: [Plume]) {
  pass.draw_quads(
    gpu.Buffer.of(plumes),
    :alpha,
    plume => plume.quad(),
    (pixel, plume) => plume.color_at(pixel),
  )
}

fn draw_mold(edit pass: g.RenderPass, pool: Pool, pose: Pose, pixel_size: F32) {
  pass.fill_with_alpha(:alpha, pixel => {
    place = pose.on_screen(pixel.position_2d())
    showing = smoothstep(pixel_size, -pixel_size, frame.distance_to(place))
    if showing == 0 { return shading.transparent }
    mold_at(place, pool, pixel_size).with_alpha(showing * (1 - pose.flooding(place)))
  })
}

fn Painter.draw_floaters(self, edit pass: g.RenderPass, pose: Pose, pixel_size: F32) {
  pass.draw_quads(
    @floaters,
    :alpha,
    strand => Strand { ..strand, at: pose.in_scene(strand.at) }.quad(),
    (pixel, strand) => {
      showing = strand.cover(pixel, pixel_size) * (1 - pose.flooding(strand.at))
      dyes.color_of(strand.dye).with_alpha(showing)
    },
  )
}

fn draw_rings(edit pass: g.RenderPass, rings: [Ring]) {
  pass.draw_quads(
    gpu.Buffer.of(rings),
    :alpha,
    ring => ring.quad(),
    (pixel, ring) => ring.color_at(pixel),
  )
}

// A ring shows where the apprentice is pressing.
pub fn draw_press(edit pass: g.RenderPass, place: Vec2) {
  pass.draw_quads(
    gpu.Buffer.of([place]),
    :alpha,
    at => shading.Quad.square(at, 5),
    (pixel, at) => {
      from_ring = ((pixel.position_2d() - at).length() - 3).abs()
      shading.gray(smoothstep(0.4, 0.2, from_ring))
        .with_alpha(smoothstep(1.1, 0.2, from_ring) * 0.85)
    },
  )
}

// The wires and the settled strands go in a picture of their own, so that the water can bend and
// tint them.
pub fn Painter.draw_overlay(
  self,
  edit picture: g.Frame,
  workshop: Workshop,
  pixel_size: F32,
) -> g.Texture {
  size = full.size() * (1.3 / pixel_size)
  (width, height) = (size.x.to_int_clamped(1, 2048), size.y.to_int_clamped(1, 1414))
  picture.render_to_texture(width, height, shading.transparent, (edit pass) => {
    pass.camera = Camera2d { top_left: Vec2.zero(), size: full.size() }
    draw_wires(edit pass, workshop.wiring.wires(), pixel_size)
    draw_wires(edit pass, workshop.wiring.signature, pixel_size)
    pass.draw_quads(
      @laid,
      :alpha,
      strand => strand.quad(),
      (pixel, strand) => {
        color = dyes.color_of(strand.dye) * (0.68 + shading.fract(strand.curl * 7) * 0.42)
        color.with_alpha(strand.cover(pixel, pixel_size) * 0.6)
      },
    )
  })
}

fn draw_wires(edit pass: g.RenderPass, wires: [Wire], pixel_size: F32) {
  pass.draw_quads(
    gpu.Buffer.of(wires),
    :alpha,
    wire => wire.quad(),
    (pixel, wire) => wire.color_at(pixel, pixel_size),
  )
}

fn mold_at(place: Vec2, pool: Pool, pixel_size: F32) -> Rgb {
  // The window is at the top left, so the frame shades the screen along those sides.
  shade = 0.35 + smoothstep(-1, 5, full.inset(place - vec2(0.8, 1.2))) * 0.65
  inside = smoothstep(0.8 - pixel_size, 0.8 + pixel_size, full.inset(place))
  if inside == 1 { return pool.color_at(place, pixel_size) * shade }
  frame.wood_at(place) * (1 - inside)
}
