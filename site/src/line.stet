// The drying line in the loft, and the one sheet that's taken down from it to look at.
import shading { Vec2, direction, mix, saturate, sin, smoothstep, vec2 }
import ./hand { Hand }
import ./layout { full }
import ./mold { Label, Pulled }
import ./snapshot { Snapshot }

// When every peg is taken, the oldest sheet makes way.
pub const peg_count = 7
pub type Peg = Int where 0 <= it < peg_count

const peg_spacing: F32 = 27
const hanging_scale: F32 = 0.15
const held_at = vec2(0, 8)
const closest_scale: F32 = 3

// `hung` runs from 0 in the hands to 1 on the line.
pub data Hanging { number: Int, label: Label, hung: F32 = 0 }

// `sheets` and their `pictures` are in the order of their pegs. `rise` runs from 0, looking down at
// the vat, to 1, looking at the window. `closeness` is how far the held sheet has been brought up
// to the eye.
pub type Line {
  pub readonly sheets: List<Hanging> = [],
  pub readonly pictures: List<Snapshot> = [],
  pub readonly held: Peg = 0,
  sheets_made: Size = 0,
  rise: F32 = 0,
  closeness: F32 = 0,
  focus: Vec2 = Vec2.zero(),
}
  // The line has the latest sheets, as many as it has pegs for, and each takes the next peg round.
  claim @sheets.size == min(@sheets_made, peg_count) and @pictures.size == @sheets.size
  claim every peg, sheet in @sheets {
    @sheets_made - @sheets.size < sheet.number <= @sheets_made
      and (sheet.number - 1) % peg_count == peg
  }
  claim @sheets.is_empty() or @held < @sheets.size

pub fn Line.new() -> Line { Line {} }

// Adds a sheet, which begins in the hands.
pub fn Line.add(edit self, take pulled: Pulled) {
  claim @sheets_made == old @sheets_made + 1
  claim @sheets[@held].number == @sheets_made and @sheets[@held].label == pulled.label
  claim identical(@pictures[@held], pulled.picture)
  claim every peg, sheet in old @sheets { peg == @held or identical(@sheets[peg], sheet) }
  claim every peg, picture in old @pictures { peg == @held or identical(@pictures[peg], picture) }

  @held = @sheets_made % peg_count
  @sheets_made += 1
  sheet = Hanging { number: @sheets_made, label: pulled.label }
  if @held < @sheets.size {
    @sheets[@held] = sheet
    @pictures[@held] = pulled.picture
  } else {
    @sheets.push(sheet)
    @pictures.push(pulled.picture)
  }
}

pub fn Line.raised(self) -> F32 { smoothstep(0, 1, @rise) }

// Goes straight to the light with every sheet on its peg, to hold one that's from elsewhere.
pub fn Line.hang_all(edit self) {
  claim @has_sheets_of(old self)

  (@rise, @closeness) = (1, 0)
  for edit sheet in @sheets { sheet.hung = 1 }
}

// Whether the same sheets are on the same pegs, and the next would take the same number.
pub spec fn Line.has_sheets_of(self, before: Line) -> Bool {
  @sheets_made == before.sheets_made
    and identical(@pictures, before.pictures)
    and @sheets.size == before.sheets.size
    and every peg, sheet in before.sheets {
      @sheets[peg].number == sheet.number and @sheets[peg].label == sheet.label
    }
}

// Pressing a sheet on the line takes it down, and pressing the held one brings it closer. Returns
// whether one was taken down. With `holds_other`, they all stay up until then.
pub fn Line.step(
  edit self,
  is_at_light: Bool,
  hand: Hand,
  holds_other: Bool = false,
) -> ignorable Bool {
  // Looking at the sheets never changes which is on which peg.
  claim @has_sheets_of(old self)

  @rise = saturate(@rise + (if is_at_light { 0.012 } else { -0.014 }))
  is_pressing = is_at_light and hand.is_pressed and @rise == 1
  taken = if is_pressing and @closeness == 0 { @peg_near(hand.at) } else { none }
  if taken is some(peg) { @held = peg }

  is_peering =
    is_pressing and (@closeness > 0 or full.inset(hand.at - held_at + full.size() / 2) > 4)
  if is_peering {
    @focus = if @closeness == 0 { hand.at } else { @focus.mix(hand.at, 0.2) }
  }

  @closeness = saturate(@closeness + (if is_peering { 0.04 } else { -0.04 }))
  for peg, edit sheet in @sheets {
    is_down = is_at_light and peg == @held and not holds_other
    sheet.hung = saturate(sheet.hung + (if is_down { -0.03 } else { 0.03 }))
  }

  taken is not none
}

fn Line.peg_near(self, seen: Vec2) -> Peg? {
  for peg in 0..@sheets.size {
    offset = (seen - below_peg(peg)).abs() / hanging_scale
    if offset.x < full.size().x / 2 and offset.y < full.size().y / 2 { return Peg.of(peg) }
  }

  none
}

// The height of the cord, which sags in the middle.
pub fn cord_at(x: F32) -> F32 { -68 - x * x * 0.0003 }

pub fn peg_place(peg: Int) -> Vec2 {
  x = F32(peg - peg_count / 2) * peg_spacing
  vec2(x, cord_at(x))
}

fn below_peg(peg: Int) -> Vec2 { peg_place(peg) + vec2(0, full.size().y * hanging_scale / 2) }

// Where a sheet is seen. `across` is the way that its width runs, and its length is the scale.
pub data Placement { center: Vec2, across: Vec2 }

// The same in parts that can be mixed, for a sheet on its way between the hands and the line.
data Bearing { center: Vec2, sway: F32, scale: F32 }

fn Bearing.placement(self) -> Placement {
  Placement { center: @center, across: direction(@sway) * @scale }
}

// Nobody's hands are quite still.
fn Line.in_hands(self, time: F32) -> Bearing {
  scale = mix(1, closest_scale, smoothstep(0, 1, @closeness))
  center = @focus + (held_at * @raised() - @focus) * scale
  Bearing { center, sway: sin(time * 0.5) * 0.006 * @raised(), scale }
}

// `loft_at` is where the middle of the loft is, as it slides into view.
pub fn Line.place(self, peg: Size, loft_at: Vec2, time: F32) -> Placement {
  (held, hung) = (@in_hands(time), smoothstep(0, 1, @sheets[peg].hung))
  draft = sin(time * 1.1 + F32(peg) * 1.9) * 0.04
  Bearing {
    center: held.center.mix(loft_at + below_peg(peg), hung),
    sway: mix(held.sway, draft, hung),
    scale: mix(held.scale, hanging_scale, hung),
  }.placement()
}

// A sheet from the folio has no peg. It stays in the loft, and slides out of view with it.
pub fn Line.place_borrowed(self, loft_at: Vec2, time: F32) -> Placement {
  held = @in_hands(time)
  Bearing { ..held, center: held.center + loft_at }.placement()
}
