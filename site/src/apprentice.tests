import shading { vec2 }
import ./layout { Layout }

fn Apprentice.work_for(edit self, edit workshop: Workshop, seconds: Int) {
  for _ in 0..seconds * 60 { workshop.step(@step(edit workshop)) }
}

fn small_workshop() -> Workshop { Workshop(Layout { width: 30, height: 24 }, 1) }

test "the apprentice keeps making sheets, and lets each one drain" {
  set_time_limit(5m)
  var apprentice = Apprentice(), workshop = small_workshop()
  apprentice.work_for(edit workshop, 180)
  expect workshop.line.sheets.size >= 5
  expect workshop.line.sheets.all(sheet => sheet.label.weight > 30)
  expect workshop.status().pulp != :tide or workshop.status().watermark != :fish
}

test "the apprentice finishes a sheet that was left, and keeps wires that were drawn" {
  var apprentice = Apprentice(), workshop = small_workshop()
  workshop.step(Hand { tool: :wire, at: vec2(-70, -46), is_pressed: true })
  workshop.obey(:dip)
  apprentice.resume(workshop)
  apprentice.work_for(edit workshop, 30)
  expect workshop.line.sheets.size == 1 and workshop.line.sheets[0].label.weight > 30
  expect workshop.status().phase is :dipping | :draining
  expect workshop.wires.size == 1
}
