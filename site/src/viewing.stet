// Draws the loft, with the sheets on the line and the one that's held to the light.
import gpu
import graphics as g
import shading { Camera2d, Quad, Vec2, rgb, smoothstep, vec2 }
import ./backlight { GpuSheet, Lit }
import ./folio { Kept }
import ./line { Line }
import ./loft
import ./strand { Strand }

// A sheet of the line goes by its number, and one from the folio by its key.
type SheetId = on_line(number: Int) | from_folio(key: Text)

data Loaded { id: SheetId, sheet: GpuSheet }

// `hanging` is in the order of the pegs. Only the held sheet is large enough to need `strands`, and
// `strands_of` is the last that they were laid for.
pub type Viewing {
  hanging: List<Loaded> = [],
  borrowed: Loaded? = none,
  strands: gpu.Buffer<Strand>,
  strands_of: SheetId? = none,
}

pub fn Viewing.new() -> Viewing { Viewing { strands: new_strands() } }

pub fn new_strands() -> gpu.Buffer<Strand> { gpu.Buffer.filled_by(110_000, _ => Strand {}) }

// Sends the GPU any of the sheets that it hasn't got.
pub fn Viewing.follow(edit self, line: Line, borrowed: read Kept?) {
  for peg, sheet in line.sheets {
    id = SheetId.on_line(sheet.number)
    if @hanging.get(peg)?.id == id { continue }
    loaded = Loaded { id, sheet: GpuSheet(line.pictures[peg], sheet.label) }
    if peg < @hanging.size { @hanging[peg] = loaded } else { @hanging.push(loaded) }
  }

  if borrowed is some(kept) {
    (id, sheet) = (SheetId.from_folio(kept.key), kept.leaf.sheet)
    if @borrowed?.id != id {
      @borrowed = Loaded { id, sheet: GpuSheet(sheet.picture, sheet.label) }
    }
  } else {
    @borrowed = none
  }

  held = @borrowed else @hanging.get(line.held) else return
  if @strands_of == held.id { return }
  held.sheet.paper.lay(edit @strands)
  @strands_of = held.id
}

pub fn Viewing.draw(
  self,
  edit pass: g.RenderPass,
  line: Line,
  view: Camera2d,
  pixel_size: F32,
  time: F32,
) {
  loft_at = vec2(0, (line.raised() - 1) * view.size.y * 1.2)
  pass.camera = view
  pass.fill_with_alpha(:alpha, pixel => {
    seen = pixel.position_2d() - loft_at
    depth = (seen.y - view.top_left.y) / view.size.y
    loft.color_at(seen, time).with_alpha(smoothstep(1.2, 1, depth))
  })

  for peg in 0..line.sheets.size {
    is_held = peg == line.held and @borrowed is none
    if not is_held { draw_sheet(edit pass, @lit(line, peg, loft_at, time)) }
  }

  draw_pegs(edit pass, loft_at)
  held = @held(line, loft_at, time) else return
  draw_sheet(edit pass, held)
  draw_strands(edit pass, held, @strands, pixel_size)
}

fn Viewing.held(self, line: Line, loft_at: Vec2, time: F32) -> Lit? {
  if @borrowed is some(loaded) { return loaded.sheet.lit(line.place_borrowed(loft_at, time)) }
  if line.sheets.is_empty() { none } else { @lit(line, line.held, loft_at, time) }
}

fn Viewing.lit(self, line: Line, peg: Size, loft_at: Vec2, time: F32) -> Lit {
  from_behind = max(line.raised().powi(2), line.sheets[peg].hung)
  @hanging[peg].sheet.lit(line.place(peg, loft_at, time), from_behind: from_behind)
}

pub fn draw_sheet(edit pass: g.RenderPass, sheet: Lit) {
  pass.draw_quads(
    gpu.Buffer.of([0]),
    :premultiplied,
    _ => sheet.quad(),
    (pixel, _) => sheet.color_at(pixel),
  )
}

pub fn draw_strands(
  edit pass: g.RenderPass,
  sheet: Lit,
  strands: gpu.Buffer<Strand>,
  pixel_size: F32,
) {
  pass.draw_quads(
    strands,
    :alpha,
    strand => sheet.strand_quad(strand),
    (pixel, strand) => sheet.strand_color(pixel, strand, pixel_size),
  )
}

fn draw_pegs(edit pass: g.RenderPass, loft_at: Vec2) {
  pass.draw_quads(
    gpu.Buffer.of(List.filled_by(line.peg_count, peg => loft_at + line.peg_place(peg))),
    :alpha,
    at => Quad.rectangle(at + vec2(0, 0.3), vec2(1.5, 4.6), 0),
    (pixel, _) => (rgb(0.3, 0.16, 0.06) * (0.35 + (pixel.uv.x - 0.5).abs() * 1.6)).opaque(),
  )
}
