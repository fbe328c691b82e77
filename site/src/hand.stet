// A hand at work, and the tool that it holds.
import shading { Vec2, Vec4, vec2, vec4 }

pub table Tool | title: Str    | hint: Str {
  tilt         | "Tilt"        | "Drag from side to side to shake the screen."
  stir         | "Stir"        | "Drag through the water to swirl its colors."
  drip         | "Drip"        | "Press to drip. Early drops heal, and late ones leave tears."
  wire         | "Wire"        | "Draw with raised wire, and then dip, for a watermark."
  cotton       | "Pour cotton" | "Press to pour white pulp."
  indigo       | "Pour indigo" | "Press to pour blue pulp."
  madder       | "Pour madder" | "Press to pour red pulp."
  weld         | "Pour weld"   | "Press to pour yellow pulp."
}

// The pulp that a tool pours, if it's a jug.
pub table pulp_in(tool: Tool) -> Vec4? {
  :cotton => vec4(1, 0, 0, 0)
  :indigo => vec4(0.1, 0.9, 0, 0)
  :madder => vec4(0.1, 0, 0.9, 0)
  :weld   => vec4(0.1, 0, 0, 0.9)
  else    => none
}

// `at` is a place in the scene. `lean` is any tilt that the other hand adds, by the arrow keys.
// A press `is_taking_over` if it was down when they took over from the apprentice.
pub data Hand {
  tool: Tool = :tilt,
  at: Vec2 = Vec2.zero(),
  is_pressed: Bool = false,
  is_taking_over: Bool = false,
  lean: Vec2 = Vec2.zero(),
}

// Who works for a step. Nobody does while the folio is open.
pub type Worker = person(Hand) | apprentice | nobody

// Pressing this far from the middle tips the mold as far as it goes.
pub const full_tilt_at = vec2(75, 55)

// The side that's pressed goes down.
pub fn Hand.tilt(self) -> Vec2 {
  tilt = if @is_pressed and @tool is :tilt { @lean + @at / full_tilt_at } else { @lean }
  tilt / max(tilt.length(), 1)
}
