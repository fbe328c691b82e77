import shading { vec2 }

type Finger = Int where 1 <= it <= 3
type Happening = down(Finger) | move(Finger) | up(Finger) | menu | takeover | step

// The places where steps found the pointer, with one list for each unbroken press.
type Strokes = List<List<Vec2>>

fn strokes_in(found: [Vec2?]) -> Strokes {
  var strokes = Strokes()
  for k, place in found {
    at = place else continue
    if k == 0 or found[k - 1] is none { strokes.push([]) }
    strokes[strokes.size - 1].push(at)
  }

  strokes
}

// A finger that comes down again without coming up is a mouse that was let go unheard.
test "however fingers and steps interleave, the world sees each stroke that was made, and no other" (
  happenings: List<Happening>,
) {
  var pointer = Pointer(), drawing: Finger? = none, made = Strokes(), found = List<Vec2?>()
  for k, happening in happenings {
    at = vec2(F32(k), 0)
    match happening {
      :down(finger) => {
        pointer.press(finger, at)
        if drawing is none or drawing == finger {
          drawing = finger
          made.push([at])
        }
      }
      :move(finger) => {
        pointer.follow(finger, at)
        if drawing == finger { made[made.size - 1].push(at) }
      }
      :up(finger) => {
        pointer.release(finger)
        if drawing == finger { drawing = none }
      }
      :menu => {
        pointer.let_go()
        drawing = none
      }
      :takeover => pointer.note_takeover()
      :step => found.push(pointer.step())
    }
  }

  for _ in 0..=happenings.size * 2 { found.push(pointer.step()) }

  seen = strokes_in(found)
  expect seen.size == made.size and (pointer.step() is none) == (drawing is none)
  for k, stroke in seen {
    expect (stroke.first(), stroke.last()) == (made[k].first(), made[k].last())
    expect stroke.all(at => made[k].has(at))
  }
}

test "the tool keeps up with a mouse that moves many times in each step" {
  var pointer = Pointer()
  pointer.press(1, Vec2.zero())
  expect pointer.step() == Vec2.zero()
  for row in 1..=3 {
    for x in 1..=16 { pointer.follow(1, vec2(F32(x), F32(row))) }
    expect pointer.step() == vec2(16, F32(row))
  }
}

// Each press is made at its own place in the list, and never moves from there.
test "however late a step sees a press, it's taking over just if it began before a takeover" (
  happenings: List<Happening>,
) {
  var pointer = Pointer(), last_takeover = -1
  for k, happening in happenings + List.filled(happenings.size * 2, Happening.step) {
    match happening {
      :down(finger) => pointer.press(finger, vec2(F32(k), 0))
      :move(_) => {}
      :up(finger) => pointer.release(finger)
      :menu => pointer.let_go()
      :takeover => {
        pointer.note_takeover()
        last_takeover = k
      }
      :step => if pointer.step() is some(at) {
        expect pointer.is_taking_over() == (at.x < F32(last_takeover))
      }
    }
  }
}
