// What the person is doing with the pointer, and what they've asked for with a button or a key. The
// world reads it once a frame.
import browser
import shading { Camera2d, Vec2, vec2 }
import ./folio { Kept }
import ./hand { Hand, Tool, Worker }
import ./pointer { Pointer }
import ./status { Phase }
import ./workshop { Order }

// Requests are met in the order that they were made, so each finds the sheet that it was meant for.
pub type Request =
  | give(Order)
  | keep
  | save_picture
  | pause
  | borrow(Kept)
  | give_up(key: Text)
  | resume

pub var tool = Tool.tilt

// The apprentice works until the person does anything, and again when they ask to watch.
pub var is_watching = true

pub var is_folio_open = false

var requests: List<Request> = []
var pointer = Pointer()

pub fn choose(choice: Tool) {
  take_over()
  @tool = choice
}

pub fn give(order: Order) {
  take_over()
  ask(:give(order))
}

pub fn toggle_light(phase: Phase) {
  give(if phase.is_at_light() { :return_to_vat } else { :hold_to_light })
}

pub fn ask(take request: Request) { @requests.push(request) }

// This is the only way to stop watching, so that a press that's down now lays no wire.
pub fn take_over() {
  if @is_watching { @pointer.note_takeover() }
  @is_watching = false
}

// The picture doesn't hear a button that's let go over the folio.
pub fn open_folio() {
  @is_folio_open = true
  @pointer.let_go()
  ask(:pause)
}

pub fn borrow(kept: Kept) {
  take_over()
  ask(:borrow(kept))
  close_folio()
}

pub fn close_folio() {
  @is_folio_open = false
  ask(:resume)
}

pub fn toggle_watching() {
  if @is_watching { take_over() } else { @is_watching = true }
}

pub fn press(event: PointerEvent) {
  // The other buttons may open a menu, and then the page never hears them let go.
  if event.button != 0 { return }
  @pointer.press(event.id, place_of(event))
  take_over()
}

pub fn follow(event: PointerEvent) { @pointer.follow(event.id, place_of(event)) }

pub fn release(event: PointerEvent) { @pointer.release(event.id) }

pub fn forget_presses() { @pointer = Pointer() }

// In CSS pixels, which still say where a resting pointer is after the window has changed size.
fn place_of(event: PointerEvent) -> Vec2 { vec2(F32(event.x), F32(event.y)) }

// A finger that's held still sends this event even if no menu opens, and is canceled if one does.
pub fn opens_menu(event: browser.PointerEvent) -> Bool { event.pointer_type != "touch" }

// The page doesn't hear a button that's let go over the context menu.
task let_go_for_menu {
  document.on_contextmenu(event => if opens_menu(event) { @pointer.let_go() })
}

pub fn take_requests() -> List<Request> { replace(edit @requests, []) }

pub fn take_worker(view: Camera2d, window: Vec2, lean: Vec2) -> Worker {
  pressed = @pointer.step()
  if @is_folio_open { return :nobody }
  if @is_watching { return :apprentice }
  :person(Hand {
    tool: @tool,
    at: view.top_left + (pressed else Vec2.zero()) / window * view.size,
    is_pressed: pressed is not none,
    is_taking_over: @pointer.is_taking_over(),
    lean,
  })
}
