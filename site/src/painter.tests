// These open the page, and look at the vat and the mold.
import test_tabs { wait }
import ./helpers {
  brightness, color, draw, has_wire_near, is_blue, is_copper, is_wood, middle_row, open, point,
  press_at, roughness,
}

test "the mold shows its fish, goes under, and comes up full of pale and blue strands"
    with test_tabs {
  set_time_limit(20m)
  tab = open()
  wait(70ms)
  draw(tab)

  // The mold is still level, and this column crosses the fish's belly.
  expect List.filled_by(14, k => color(tab, 285, 290 + F64(k))).any(is_copper)
  wait(560ms)
  draw(tab)
  expect middle_row(tab).all(seen => brightness(seen) < 100)

  // The mold has only just come up, so its strands are nearly all afloat, like those in the vat.
  wait(830ms)
  draw(tab)
  expect roughness(tab, 20, 250) > 8
  expect roughness(tab, 130, 340) > 20

  wait(1100ms)
  draw(tab)
  vat = color(tab, 30, 250)
  expect brightness(vat) < 100 and vat.b > vat.r
  expect is_wood(color(tab, 320, 96))
  expect middle_row(tab).any(seen => brightness(seen) > 140) and middle_row(tab).any(is_blue)
}

test "each tool works where the pointer is" with test_tabs {
  set_time_limit(20m)
  tab = open()
  wait(2s)
  tab.click("Pour madder")
  press_at(tab, 440, 150, 600ms)
  tab.click("Wire")
  point(tab, 200, 360)
  tab.pointer_down()
  wait(100ms)
  point(tab, 260, 360)
  wait(100ms)
  tab.pointer_up()
  draw(tab)
  poured = color(tab, 440, 150)
  expect poured.r > poured.g + 50 and poured.r > poured.b + 30
  expect has_wire_near(tab, 230, 360)

  // The low side of a tilted mold looks smaller, and the high side larger.
  expect not is_wood(color(tab, 170, 82)) and is_wood(color(tab, 470, 87))
  tab.click("Tilt")
  press_at(tab, 600, 250, 400ms)
  tab.pointer_down()
  draw(tab)
  expect is_wood(color(tab, 170, 82)) and not is_wood(color(tab, 470, 87))
}

test "spilled fiber clouds the vat on the low side" with test_tabs {
  set_time_limit(20m)
  tab = open()
  tab.type("Pulp", "Plain cotton")
  wait(1700ms)
  press_at(tab, 600, 250, 1500ms)
  draw(tab)
  expect brightness(color(tab, 570, 250)) > brightness(color(tab, 70, 250)) + 40
}

test "a drop makes a ring, and on a drained sheet it leaves a bright tear" with test_tabs {
  set_time_limit(20m)
  tab = open()
  wait(17s)
  tab.click("Drip")
  press_at(tab, 160, 350, 70ms)
  wait(200ms)

  // A drop in the vat moves no fiber, so there's only its ring to see.
  press_at(tab, 50, 250, 1ms)
  draw(tab)
  expect List.filled_by(14, k => color(tab, 50 + F64(k), 250)).any(seen => seen.r > 140)

  wait(2s)
  tab.click("Hold to the light")
  wait(2s)
  draw(tab)
  expect color(tab, 160, 370).r > color(tab, 145, 370).r + 60
}
