import shading { vec4 }

fn through(cotton: u8, indigo: u8, madder: u8, weld: u8) -> Rgb {
  transmitted(vec4(F32(cotton), F32(indigo), F32(madder), F32(weld)) / 100, 80)
}

test "more fiber never lets more light through" (cotton: u8, indigo: u8, madder: u8, weld: u8) {
  thin = through(cotton / 2, indigo / 2, madder / 2, weld / 2)
  thick = through(cotton, indigo, madder, weld)
  expect thick.r <= thin.r and thick.g <= thin.g and thick.b <= thin.b
}

test "each dye shows as its own color, and indigo and weld make green" {
  (blue, red) = (through(30, 70, 0, 0), through(30, 0, 70, 0))
  (yellow, green) = (through(30, 0, 0, 70), through(30, 30, 0, 40))
  expect blue.b > 2 * blue.g > 2 * blue.r
  expect red.r > 4 * max(red.g, red.b)
  expect min(yellow.r, yellow.g) > 4 * yellow.b
  expect green.g > max(green.r, green.b)
}
