fn small_workshop() -> Workshop { Workshop(Layout { width: 44, height: 32 }, 1) }

fn Workshop.run(edit self, seconds: Int) {
  for _ in 0..seconds * 60 { @step(Vec2.zero()) }
}

test "a dip fills the mold, which then drains" {
  var workshop = small_workshop()
  workshop.dip()
  workshop.run(2)
  expect workshop.stage is :forming and workshop.mold.is_wet()
  workshop.run(20)
  expect not workshop.mold.is_wet() and workshop.can_lift()
}

test "a bare screen can't be held to the light" {
  var workshop = small_workshop()
  workshop.hold_to_light()
  expect workshop.stage is :forming and workshop.collect_sheets().is_empty()
}

fn weight_after(dips: Int, seconds: Int) -> Int {
  var workshop = small_workshop()
  for _ in 0..dips {
    workshop.dip()
    workshop.run(seconds)
  }

  workshop.hold_to_light()
  expect workshop.stage is :at_light and not workshop.mold.has_mat()
  workshop.collect_sheets()[0].weight
}

test "a sheet that's lifted early is thinner, and one that's dipped twice is thicker" {
  finished = weight_after(1, 20)
  expect weight_after(1, 3) < finished / 2
  expect weight_after(2, 20) > finished * 3 / 2
}
