// Draws the loft, with the sheets on the line and the one that's held to the light.
import gpu
import graphics as g
import shading { Camera2d, Quad, Vec2, rgb, smoothstep, vec2 }
import ./backlight { Lit }
import ./folio { Kept }
import ./layout
import ./line { Line, Peg, Placement }
import ./loft
import ./outline
import ./paper { Paper }
import ./strand { Strand }

// A sheet from the folio. `key` says which.
data Borrowed { key: Text, paper: Paper, weight: Int }

// There's a Paper for each peg, but only the held sheet is large enough to need `strands`.
// `numbers` says which sheet each Paper has in it.
pub type Viewing {
  papers: List<Paper>,
  numbers: List<Int?>,
  strands: gpu.Buffer<Strand>,
  strands_of: Peg? = none,
  borrowed: Borrowed? = none,
}

pub fn Viewing.new() -> Viewing {
  Viewing {
    papers: List.filled_by(line.peg_count, _ => Paper()),
    numbers: List.filled(line.peg_count, none),
    strands: new_strands(),
  }
}

pub fn new_strands() -> gpu.Buffer<Strand> { gpu.Buffer.filled_by(110_000, _ => Strand {}) }

// Sends the GPU any of the sheets that it hasn't got.
pub fn Viewing.follow(edit self, line: Line, borrowed: Kept?) {
  for peg, sheet in line.sheets {
    if @numbers[peg] == sheet.number { continue }
    @papers[peg].load(outline.marked(layout.full, line.pictures[peg]))
    @numbers[peg] = sheet.number
    @strands_of = none
  }

  if borrowed is some(kept) { return @follow_borrowed(kept) }
  @borrowed = none
  if @strands_of == line.held { return }
  @papers[line.held].lay(edit @strands)
  @strands_of = line.held
}

fn Viewing.follow_borrowed(edit self, kept: Kept) {
  if @borrowed?.key == kept.key { return }
  paper = Paper()
  paper.load(outline.marked(layout.full, kept.leaf.sheet.picture))
  paper.lay(edit @strands)
  @borrowed = Borrowed { key: kept.key, paper, weight: kept.leaf.sheet.label.weight }
  @strands_of = none
}

pub fn Viewing.draw(
  self,
  edit pass: g.RenderPass,
  line: Line,
  view: Camera2d,
  pixel_size: F32,
  time: F32,
) {
  loft_at = vec2(0, (line.raised() - 1) * view.size.y * 1.2)
  pass.camera = view
  pass.fill_with_alpha(:alpha, pixel => {
    seen = pixel.position_2d() - loft_at
    depth = (seen.y - view.top_left.y) / view.size.y
    loft.color_at(seen, time).with_alpha(smoothstep(1.2, 1, depth))
  })

  for peg in 0..line.sheets.size {
    if peg != @strands_of { draw_sheet(edit pass, @lit(line, peg, loft_at, time)) }
  }

  draw_pegs(edit pass, loft_at)
  held = @held(line, loft_at, time) else return
  draw_sheet(edit pass, held)
  draw_strands(edit pass, held, @strands, pixel_size)
}

fn Viewing.held(self, line: Line, loft_at: Vec2, time: F32) -> Lit? {
  if @borrowed is some(sheet) {
    Placement { center, across } = line.place_other(loft_at, time)
    return Lit { paper: sheet.paper, weight: F32(sheet.weight), center, across, from_behind: 1 }
  }

  if line.sheets.is_empty() { none } else { @lit(line, line.held, loft_at, time) }
}

fn Viewing.lit(self, line: Line, peg: Size, loft_at: Vec2, time: F32) -> Lit {
  (sheet, placed) = (line.sheets[peg], line.place(peg, loft_at, time))
  Lit {
    paper: @papers[peg],
    weight: F32(sheet.label.weight),
    center: placed.center,
    across: placed.across,
    from_behind: max(line.raised().powi(2), sheet.hung),
  }
}

pub fn draw_sheet(edit pass: g.RenderPass, sheet: Lit) {
  pass.draw_quads(
    gpu.Buffer.of([0]),
    :premultiplied,
    _ => sheet.quad(),
    (pixel, _) => sheet.color_at(pixel),
  )
}

pub fn draw_strands(
  edit pass: g.RenderPass,
  sheet: Lit,
  strands: gpu.Buffer<Strand>,
  pixel_size: F32,
) {
  pass.draw_quads(
    strands,
    :alpha,
    strand => sheet.strand_quad(strand),
    (pixel, strand) => sheet.strand_color(pixel, strand, pixel_size),
  )
}

fn draw_pegs(edit pass: g.RenderPass, loft_at: Vec2) {
  pass.draw_quads(
    gpu.Buffer.of(List.filled_by(line.peg_count, peg => loft_at + line.peg_place(peg))),
    :alpha,
    at => Quad.rectangle(at + vec2(0, 0.3), vec2(1.5, 4.6), 0),
    (pixel, _) => (rgb(0.3, 0.16, 0.06) * (0.35 + (pixel.uv.x - 0.5).abs() * 1.6)).opaque(),
  )
}
