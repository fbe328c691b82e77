import crc
import shading { Vec2 }
import ./hand { Hand }
import ./layout { Layout }

type Seconds = Int where 1 <= it <= 8
type Coordinate = Int where 0 <= it <= 20
type Pixels = Int where 600 <= it <= 700

type Happening =
  | watch(Seconds)
  | press_at(Coordinate, Coordinate)
  | lift
  | resize(Pixels, Pixels)
  | look_in_folio

type Happenings = List<Happening> where it.size <= 10

// `pointer` is in the window's pixels, and stays where it is when the window changes size.
test "whatever else moves, no piece of wire is longer than the pointer's own move" (
  happenings: Happenings,
) {
  set_time_limit(5m)
  var world = World { workshop: Workshop(Layout { width: 20, height: 20 }, 1) }
  var window = vec2(640, 640), pointer: Vec2? = none
  world.resize(Viewport { size: window })
  for happening in happenings {
    before = pointer
    match happening {
      :watch(seconds) => {
        for _ in 0..seconds * 60 { world.step(:apprentice) }
        pointer = none
        continue
      }
      :press_at(x, y) => {
        seen = vec2(F32(x), F32(y)) - layout.full.size() / 2
        pointer = (seen - world.view.top_left) / world.view.size * window
      }
      :look_in_folio => {
        world.pause()
        world.step(:nobody)
        world.resume()
        pointer = none
        continue
      }
      :lift => pointer = none
      :resize(width, height) => window = vec2(F32(width), F32(height))
    }

    world.resize(Viewport { size: window })
    (pixel, cells_per_pixel) = (pointer else Vec2.zero(), world.view.size.x / window.x)
    at = world.view.top_left + pixel * cells_per_pixel
    pieces = world.workshop.wiring.wires().size
    world.step(:person(Hand { tool: :wire, at, is_pressed: pointer is not none }))

    // A slow stroke lags by up to a cell, and a screen that's leveling out moves under the pointer.
    longest = (pixel - (before else pixel)).length() * cells_per_pixel * 1.1 + 3
    for wire in world.workshop.wiring.wires()[pieces..] {
      expect (wire.to - wire.from).length() < longest
    }
  }
}

fn small_world() -> World {
  var world = World { workshop: Workshop(Layout { width: 30, height: 24 }, 1) }
  world.obey(:dip)
  world
}

test "the apprentice makes the very same sheet, whenever the folio is opened" {
  set_time_limit(5m)
  opened_at = each(0, 30, 56, 99, 150, 400, 800)
  var looked_in = small_world(), plain = small_world()
  for step in 0..2000 {
    if step == opened_at {
      looked_in.pause()
      for _ in 0..100 { looked_in.step(:nobody) }
      looked_in.resume()
    }

    looked_in.step(:apprentice)
    plain.step(:apprentice)
  }

  expect plain.workshop.line.sheets.size == 1
  expect looked_in.workshop.line.pictures == plain.workshop.line.pictures
  expect looked_in.status() == plain.status()
}

fn checksum(picture: [F32]) -> u32 {
  var bits = List<u8>()
  for number in picture { bits.put_be32(number.bits()) }
  crc.crc32(0, bits)
}

// These checksums were taken before there were initials. The second sheet is the apprentice's.
test "with no initials, the first sheets come out just as they always have" {
  set_time_limit(5m)
  var world = World.new(1, [], "")
  while world.status().phase is not :drained { world.step(:person(Hand {})) }
  world.obey(:hold_to_light)
  while world.workshop.line.sheets.size < 2 { world.step(:apprentice) }
  expect world.workshop.line.pictures.map(checksum) == [592287741, 739325195]
}
