// Which keys a drop-down list keeps from the rest of the page. An open one keeps them all, and a
// closed one keeps the arrows, unless it was used with a mouse or a finger. Opening one takes over
// from the apprentice.
import browser
import ./input
import ./keys

// Who is working a list. The page can't see into an open one, so it's `unsure` who chose from it
// until the next key. If that key comes up without having gone down, it made the choice.
type Driver = keyboard | held_key | unsure | pointer
type Sign = pointer_down | key_down | key_up | changed | chosen_while_open

table driver_after(driver: Driver, sign: Sign) -> Driver {
  :pointer  | _                  => :pointer
  _         | :pointer_down      => :pointer
  :unsure   | :key_down          => :pointer
  _         | :key_down          => :held_key
  _         | :key_up            => :keyboard
  :held_key | :changed           => :held_key
  _         | :changed           => :unsure
  _         | :chosen_while_open => :unsure
}

fn is_up_or_down(event: KeyEvent) -> Bool { event.key is "ArrowUp" | "ArrowDown" }

fn opens_list(event: KeyEvent) -> Bool {
  if event.alt { return is_up_or_down(event) }
  not event.ctrl and (event.key == "F4" or (event.key is " " | "Enter" and not event.meta))
}

// From here on, it's the open list that hears keys go down and come up.
fn hand_over_keys() {
  input.release_arrows()
  keys.stop_repeats()
}

// `:is` lets a browser that doesn't know `:open` answer no, where it would otherwise throw.
fn is_in_open_list(event: KeyEvent) -> Bool {
  list = browser.event_of(event.handle)?.target?.as<HTMLElement>() else return false
  list.matches(":is(:open, :open *)")
}

// Goes round one `<select>`.
pub view ListKeys(children: view()) {
  var driver = Driver.keyboard
  var waiting_to_open: HTMLSelectElement? = none

  fn notice(sign: Sign) { @driver = driver_after(@driver, sign) }

  // The page can't keep Up or Down from an open list, so one that's tilting has to be let go first.
  fn begin_opening(handle: EventHandle) {
    input.take_over()
    if not input.is_up_or_down_held() { return hand_over_keys() }
    event = browser.event_of(handle) else return
    list = event.target?.as<HTMLSelectElement>() else return
    event.prevent_default()
    list.focus()
    @waiting_to_open = list
  }

  fn key_up(event: KeyEvent) {
    notice(:key_up)
    input.key_up(event)
    if not is_up_or_down(event) or input.is_up_or_down_held() { return }
    list = @waiting_to_open.take() else return
    hand_over_keys()

    // If the browser won't open it, it has the focus, and the next press will.
    list.show_picker() catch _ {}
  }

  fn key_down(event: KeyEvent) {
    if is_in_open_list(event) {
      event.stop_propagation()
      return
    }

    if opens_list(event) { return begin_opening(event.handle) }

    // On a Mac, these open the list too.
    if is_up_or_down(event) and not event.ctrl and not event.meta { input.take_over() }
    notice(:key_down)
    if event.key.starts_with("Arrow") and @driver is not :pointer { event.stop_propagation() }
  }

  // Going to another window, or to the folio, leaves the focus on the list for when they come back.
  fn lose_focus() {
    @waiting_to_open = none
    if document.has_focus() and not input.is_folio_open { @driver = :keyboard }
  }

  <div
    role="presentation"
    on.mousedown={
      if event.button == 0 { begin_opening(event.handle) }

      // The arrows have another job now, though the focus may not have moved.
      notice(:pointer_down)
      keys.stop_repeats()
    }
    on.click={notice(:chosen_while_open)}
    on.change={notice(:changed)}
    on.keydown={key_down(event)}
    on.keyup={key_up(event)}
    on.focusout={lose_focus()}
  >
    children()
  </div>
}
