// The mouse, a pen or a finger, on its way from the page's events to the world's steps.
import shading { Vec2 }

type Change = down(Vec2) | moved(Vec2) | up

// There's only one tool, so the `holder` is the first pointer down, and any others are ignored.
// Several changes can come between two steps, so they wait in `unseen`, and each step takes one.
// Presses are counted, since the step that sees one may come after a takeover or another press.
pub type Pointer {
  holder: Int? = none,
  unseen: List<Change> = [],
  pressed_at: Vec2? = none,
  presses: Int = 0,
  presses_by_takeover: Int = 0,
}

pub fn Pointer.new() -> Pointer { Pointer {} }

pub fn Pointer.press(edit self, id: Int, at: Vec2) {
  // If it's already down, the page didn't hear it come up.
  @release(id)
  if @holder is not none { return }
  @holder = id
  @presses += 1
  @unseen.push(:down(at))
}

pub fn Pointer.follow(edit self, id: Int, at: Vec2) {
  if @holder != id { return }

  // A mouse can move many times in a step, which would leave the tool ever farther behind.
  if @unseen.last() is some(:moved(_)) { _ = @unseen.pop() }
  @unseen.push(:moved(at))
}

pub fn Pointer.release(edit self, id: Int) {
  if @holder != id { return }
  @holder = none
  @unseen.push(:up)
}

pub fn Pointer.let_go(edit self) {
  if @holder is some(id) { @release(id) }
}

pub fn Pointer.note_takeover(edit self) { @presses_by_takeover = @presses }

// Whether the press that the last step found had begun when they took over from the apprentice.
pub fn Pointer.is_taking_over(self) -> Bool {
  @presses - @unseen.count(change => change is :down(_)) <= @presses_by_takeover
}

// Where the next step finds it pressed, if anywhere.
pub fn Pointer.step(edit self) -> Vec2? {
  if not @unseen.is_empty() {
    @pressed_at = match @unseen.remove(0) {
      :down(at) | :moved(at) => at
      :up => none
    }
  }

  @pressed_at
}
