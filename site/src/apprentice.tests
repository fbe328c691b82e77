import shading { vec2 }
import ./folio { Kept, Leaf }
import ./layout { Layout }
import ./mold { Label, Pulled }
import ./tally { Tally }
import ./wire { Wire }

fn Apprentice.work_for(edit self, edit workshop: Workshop, seconds: Int) {
  for _ in 0..seconds * 60 { workshop.step(@step(edit workshop)) }
}

fn small_workshop() -> Workshop { Workshop(Layout { width: 30, height: 24 }, 1) }

test "the apprentice keeps making sheets, and lets each one drain" {
  set_time_limit(5m)
  var apprentice = Apprentice(), workshop = small_workshop()
  apprentice.work_for(edit workshop, 180)
  expect workshop.line.sheets.size >= 5
  expect workshop.line.sheets.all(sheet => sheet.label.weight > 30)
  expect workshop.status().pulp != :tide or workshop.status().figure != :watermark(:fish)
}

test "the apprentice finishes a sheet that was left, and keeps wires that were drawn" {
  var apprentice = Apprentice(), workshop = small_workshop()
  workshop.step(Hand { tool: :wire, at: vec2(-70, -46), is_pressed: true })
  workshop.obey(:dip)
  apprentice.resume(workshop)
  apprentice.work_for(edit workshop, 30)
  expect workshop.line.sheets.size == 1 and workshop.line.sheets[0].label.weight > 30
  expect workshop.status().phase is :dipping | :draining
  expect workshop.wiring.wires().size == 1
}

test "a drawing that used all the wire comes back whole after the apprentice's sheets" {
  set_time_limit(5m)
  var apprentice = Apprentice(), workshop = small_workshop()
  var x: F32 = -70
  while workshop.status().has_wire_left {
    workshop.step(Hand { tool: :wire, at: vec2(x, -46), is_pressed: true })
    x = if x < -64 { x + 2 } else { -72 }
  }

  drawn: List<Wire> = workshop.wiring.wires()
  run_out = workshop.status().hint(:wire)
  expect drawn.size == 4000 and run_out.starts_with("The wire has run out.")
  workshop.obey(:fit(:fish))
  expect workshop.status().hint(:wire) == Tool.wire.hint

  apprentice.resume(workshop)
  while workshop.line.sheets.size < 2 { apprentice.work_for(edit workshop, 1) }
  expect workshop.status().figure == :watermark(:sun)
  workshop.obey(:return_to_vat)
  workshop.obey(:fit_drawing)
  expect workshop.wiring.wires() == drawn and workshop.status().hint(:wire) == run_out

  // Once it's back on the screen, they leave it there.
  apprentice.resume(workshop)
  while workshop.line.sheets.size < 4 { apprentice.work_for(edit workshop, 1) }
  expect workshop.wiring.wires() == drawn and workshop.status().figure is :own
}

test "from a folio sheet, the apprentice goes back and finishes what was left on the screen" {
  var apprentice = Apprentice(), workshop = small_workshop()
  workshop.obey(:fit(:moth))
  workshop.obey(:dip)
  for _ in 0..each(20, 180) { workshop.step(Hand {}) }
  sheet = Pulled { picture: [], label: Label { weight: 1, evenness: 1, tally: Tally {} } }
  workshop.borrow(Kept { key: "a", leaf: Frozen.of(Leaf { serial: 1, sheet }) })

  apprentice.resume(workshop)
  for _ in 0..30 {
    if workshop.line.sheets.is_empty() { apprentice.work_for(edit workshop, 1) }
  }

  expect workshop.status().phase is :lit(first) and first.number == 1 and first.label.weight < 100
  expect workshop.status().figure == :watermark(:moth)
}
