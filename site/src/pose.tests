test "a touch lands on the place that's drawn under it" (x: u8, y: u8, across: i8, down: i8) {
  pose = Pose { tilt: vec2(F32(across), F32(down)) / 180, sunk: 0.3 }
  place = vec2(F32(x), F32(y)) / 255 * full.size()
  expect (pose.on_screen(pose.in_scene(place)) - place).length() < 0.01
}
