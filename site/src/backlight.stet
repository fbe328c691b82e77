// A sheet with the light behind it. Its colors come from its Paper and its weight alone, and both
// of those come from a Sheet.
import graphics as g
import shading { Quad, Rgb, Rgba, Vec2, Vec4, exp, fract, gray, noise, rgb, smoothstep, vec2 }
import ./dyes
import ./layout { full }
import ./line { Placement }
import ./measures
import ./mold { Label }
import ./outline
import ./paper { Paper }
import ./sheet
import ./snapshot { Snapshot }
import ./strand { Strand }

const sunlight = rgb(12.5, 11.2, 9.4)

// Even white fiber scatters this much light out of the way, and blue the most.
const scattering = rgb(1.95, 2.04, 2.12)

// The light that gets through these amounts of fiber. The eye adjusts to a heavy sheet, so that
// isn't simply black.
pub fn transmitted(amounts: Vec4, weight: F32) -> Rgb {
  adjustment = max(weight / F32(sheet.ordinary_weight), 0.7).pow(-0.8)
  lost = (dyes.absorption(amounts) * 1.1 + scattering * measures.total(amounts)) * adjustment
  (sunlight * (-lost).map(exp)).map(light => 1 - exp(-light))
}

// A finished sheet on the GPU, ready to be lit, whether it's from the line or the folio.
pub data GpuSheet { paper: Paper, weight: F32 }

pub fn GpuSheet.new(picture: Snapshot, label: Label) -> GpuSheet {
  paper = Paper()
  paper.load(outline.marked(full, picture))
  GpuSheet { paper, weight: F32(label.weight) }
}

pub fn GpuSheet.lit(self, placed: Placement, from_behind: F32 = 1) -> Lit {
  Lit { paper: @paper, weight: @weight, center: placed.center, across: placed.across, from_behind }
}

// Where a sheet is in the scene. `from_behind` runs from 0 to 1 as the light moves round it.
pub data Lit { paper: Paper, weight: F32, center: Vec2, across: Vec2, from_behind: F32 }

pub fn Lit.quad(self) -> Quad {
  half = full.size() / 2
  Quad { center: @center, across: @across * half.x, down: @across.perpendicular() * half.y }
}

// Inside the sheet, what shows through thin paper is an even white light, and not the loft. The
// color is premultiplied.
pub fn Lit.color_at(self, pixel: g.Fragment) -> Rgba {
  // Fiber isn't spread evenly inside a cell, and that frays every edge.
  place = pixel.uv * full.size()
  frayed = place + (vec2(noise(place * 1.3), noise(place * 1.3 + 50)) - 0.5) * 0.7
  amounts = @paper.fiber.smooth_at(frayed)
  (cover, glare) = (cover_of(amounts), @glare_at(frayed, amounts))
  (@shade(amounts) * cover + gray(glare)).with_alpha(cover + glare)
}

// How much of what's behind them these amounts of fiber hide.
fn cover_of(amounts: Vec4) -> F32 {
  smoothstep(outline.thinnest_paper, 0.26, measures.total(amounts))
}

// How much of the white light shows at a place that has these amounts.
fn Lit.glare_at(self, place: Vec2, amounts: Vec4) -> F32 {
  cover = cover_of(amounts)
  if cover == 1 { 0 } else { (1 - cover) * @paper.inside_at(place) }
}

fn Lit.shade(self, amounts: Vec4) -> Rgb {
  (dyes.color_of(amounts) * 0.84).mix(transmitted(amounts, @weight), @from_behind)
}

pub fn Lit.strand_quad(self, strand: Strand) -> Quad {
  at = @center + (strand.at - full.size() / 2).rotate(@across)
  Strand { ..strand, at, reach: strand.reach.rotate(@across) }.quad()
}

// Some strands are bundles that block more light than the mat around them, and some block less.
pub fn Lit.strand_color(self, pixel: g.Fragment, strand: Strand, pixel_size: F32) -> Rgba {
  around = @paper.fiber.at(strand.at)
  bulk = 0.78 + fract(strand.curl * 7) * 0.44
  amounts = around.mix(strand.dye * measures.total(around), 0.7) * bulk

  // One that reaches across a hole is lost in the glare.
  unturned = vec2(@across.x, -@across.y) / @across.length_squared()
  place = (pixel.position_2d() - @center).rotate(unturned) + full.size() / 2
  showing = 1 - @glare_at(place, @paper.fiber.at(place))
  @shade(amounts).with_alpha(strand.cover(pixel, pixel_size / @across.length()) * showing * 0.85)
}
