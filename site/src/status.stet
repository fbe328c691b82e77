// What the page's words and buttons need to know about the workshop.
import ./hand { Tool }
import ./line { Hanging }
import ./mold { Label }
import ./pulp { Pulp }
import ./tally { Tally }
import ./wiring { Figure }

pub type Phase =
  | bare
  | dipping
  | draining
  | drained
  | lit(Hanging)
  | from_folio(key: Text, label: Label)

pub fn Phase.is_at_light(self) -> Bool { self is :lit(_) | :from_folio(_, _) }

// `tally` is in percent. `has_other_sheet` is whether the line has one besides the one that's held
// at the light.
pub data Status {
  phase: Phase = :bare,
  can_lift: Bool = false,
  has_wire_left: Bool = true,
  has_drawing: Bool = false,
  has_other_sheet: Bool = false,
  pulp: Pulp = :tide,
  figure: Figure = :watermark(:bare),
  tally: Tally = Tally {},
}

// What a press would do.
pub fn Status.hint(self, tool: Tool) -> Str {
  if @phase.is_at_light() {
    if not @has_other_sheet { return "Press the sheet to look closer." }
    return "Press the sheet to look closer, or take another from the line."
  }

  if tool is :wire and not @has_wire_left {
    return "The wire has run out. Pick a watermark, or No wires, to start again."
  }

  tool.hint
}

pub fn Phase.describe(self) -> Text {
  match self {
    :bare => "The screen is bare. Dip it in the vat."
    :dipping => "Dipping…"
    :draining => "The water is draining."
    :drained => "Drained. Hold it to the light, or dip again."
    :lit(sheet) => "Sheet {sheet.number}: {sheet.label.describe()}"
    :from_folio(_, label) => "From the folio: {label.describe()}"
  }
}
