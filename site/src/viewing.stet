// Looking at a finished sheet. The eye rises from the vat to the window, and the sheet comes along.
import gpu
import graphics as g
import shading { Camera2d, Vec2, direction, mix, saturate, sin, smoothstep, vec2 }
import ./backlight { Held }
import ./loft
import ./mold { Pulled }
import ./paper { Paper }
import ./strand { Strand }

// `progress` runs from 0 at the vat to 1 at the window.
pub type Viewing { paper: Paper, weight: F32 = 0, strands: gpu.Buffer<Strand>, progress: F32 = 0 }

pub fn Viewing.new() -> Viewing {
  Viewing { paper: Paper(), strands: gpu.Buffer.filled_by(110_000, _ => Strand {}) }
}

pub fn Viewing.add(edit self, pulled: Pulled) {
  @paper.load(pulled.picture)
  @paper.lay(edit @strands)
  @weight = F32(pulled.label.weight)
}

pub fn Viewing.step(edit self, is_at_light: Bool) {
  @progress = saturate(@progress + (if is_at_light { 0.012 } else { -0.016 }))
}

pub fn Viewing.raised(self) -> F32 { smoothstep(0, 1, @progress) }

pub fn Viewing.draw(self, edit pass: g.RenderPass, view: Camera2d, pixel_size: F32, time: F32) {
  raised = @raised()
  sun = vec2(0, (raised - 1) * view.size.y * 1.2)
  pass.camera = view
  pass.fill_with_alpha(:alpha, pixel => {
    seen = pixel.position_2d() - sun
    loft.color_at(seen, time).with_alpha(smoothstep(0.7, 0.5, seen.y / view.size.y))
  })

  // Nobody's hands are quite still.
  across = direction(sin(time * 0.5) * 0.006 * raised) * mix(1, 1.08, raised)
  held = Held { paper: @paper, weight: @weight, center: Vec2.zero(), across, lit: raised * raised }
  pass.draw_quads(gpu.Buffer.of([0]), :alpha, _ => held.quad(), (pixel, _) => held.color_at(pixel))
  pass.draw_quads(
    @strands,
    :alpha,
    strand => held.strand_quad(strand),
    (pixel, strand) => held.strand_color(pixel, strand, pixel_size),
  )
}
