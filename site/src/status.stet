// What the page's words and buttons need to know about the workshop.
import ./mold { Label }
import ./pulp { Pulp }
import ./tally { Tally }
import ./watermarks { Watermark }

pub type Phase = bare | dipping | draining | drained | lit(number: Int, label: Label)

// `watermark` is none once the wires have been added to by hand. `tally` is in percent.
pub data Status {
  phase: Phase = :bare,
  can_lift: Bool = false,
  pulp: Pulp = :tide,
  watermark: Watermark? = :bare,
  tally: Tally = Tally {},
}

pub fn Phase.describe(self) -> Text {
  match self {
    :bare => "The screen is bare. Dip it in the vat."
    :dipping => "Dipping…"
    :draining => "The water is draining."
    :drained => "Drained. Hold it to the light, or dip again."
    :lit(number, label) => "Sheet {number}: {label.weight} g/m², {label.evenness}% even"
  }
}
