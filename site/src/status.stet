// What the page's words and buttons need to know about the workshop.
import ./line { Hanging }
import ./pulp { Pulp }
import ./tally { Tally }
import ./watermarks { Watermark }

pub type Phase = bare | dipping | draining | drained | lit(Hanging)

// `watermark` is none once the wires have been added to by hand. `tally` is in percent.
pub data Status {
  phase: Phase = :bare,
  can_lift: Bool = false,
  pulp: Pulp = :tide,
  watermark: Watermark? = :bare,
  tally: Tally = Tally {},
}

pub fn Phase.describe(self) -> Text {
  match self {
    :bare => "The screen is bare. Dip it in the vat."
    :dipping => "Dipping…"
    :draining => "The water is draining."
    :drained => "Drained. Hold it to the light, or dip again."
    :lit(sheet) => "Sheet {sheet.number}: {sheet.label.weight} g/m², {sheet.label.evenness}% even"
  }
}
