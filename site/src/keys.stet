// All that the keyboard does. One press of a key does one job at most. It meets these in turn, and
// each may keep it from the rest:
//
// 1. `down_anywhere` drops the repeats of a key that went down while the focus was elsewhere.
// 2. `down_without_gpu` drops every key while the page says that it needs WebGPU.
// 3. Whatever has the focus:
//    - `down_in_box` keeps every key for the Initials box.
//    - `down_in_folio` hears only F. No key leaves a dialog, so Discard's question keeps them all.
//    - `down_in_list` keeps every key for an open list, and the arrows for a closed one, unless
//      that was used with a mouse or a finger.
// 4. `down_on_page` tilts the screen for an arrow, and runs the shortcuts.
import browser
import page
import shading { Vec2, vec2 }
import widgets/shortcuts { Command }
import ./hand { Tool }
import ./input
import ./status { Phase }

// What a key has been doing since it last went down. It `may_repeat` until the focus moves. If it's
// tilting the screen, `arrow` is its name, which on the number pad isn't its code.
data Held { may_repeat: Bool = false, arrow: Text? = none }

// These are by the keys' codes.
var held = Map<Text, Held>()
var listener = shortcuts.Listener()

task listen {
  window.on_keydown(event => down_anywhere(event), capture: true)
  window.on_focusin(event => enter(event), capture: true)
  window.on_focusout(_ => stop_repeats(), capture: true)
  window.on_blur(_ => stop_tilting())
  document.on_contextmenu(event => if input.opens_menu(event) { stop_tilting() })
}

fn enter(event: FocusEvent) {
  stop_repeats()
  if event.target_element?.closest("input, dialog") is not none { stop_tilting() }
}

// Moving the focus is Tab's one job, so it goes on.
fn stop_repeats() {
  for code, edit key in @held {
    if code != "Tab" { key.may_repeat = false }
  }
}

// The arrows let go whenever the keys pass to another window, a menu, a dialog, an open list or the
// Initials box. From most of those, the page would never hear them come up.
fn stop_tilting() {
  for _, edit key in @held { key.arrow = none }
}

fn is_tilting(arrow: Str) -> Bool { @held.any((_, key) => key.arrow == arrow) }

fn is_tilting_up_or_down() -> Bool { is_tilting("ArrowUp") or is_tilting("ArrowDown") }

fn weight_on(arrow: Str) -> F32 {
  if is_tilting(arrow) { 0.7 } else { 0 }
}

// The tilt that the arrows give the screen.
pub fn lean() -> Vec2 {
  vec2(weight_on("ArrowRight"), weight_on("ArrowDown"))
    - vec2(weight_on("ArrowLeft"), weight_on("ArrowUp"))
}

fn down_anywhere(event: KeyboardEvent) {
  edit key = @held.get_or_insert(event.code, Held {})
  if not event.repeat { key.may_repeat = true }
  if key.may_repeat { return }
  event.prevent_default()
  event.stop_propagation()
}

// This lasts for as long as the caller's element is drawn.
pub fn ignore_all() {
  window.on_keydown(event => down_without_gpu(event), capture: true)
}

fn down_without_gpu(event: KeyboardEvent) {
  // It does nothing later either, if it's still held when the GPU is back.
  @held.get_or_insert(event.code, Held {}).may_repeat = false
  event.stop_propagation()

  // The browser works a dialog by itself. Its other keys, such as F5, are left to it.
  if page.exists("dialog") and event.key is "Enter" | " " | "Escape" | "Tab" {
    event.prevent_default()
  }
}

pub fn down_in_box(event: KeyEvent, leave: fn()) {
  event.stop_propagation()
  if event.key is "Enter" | "Escape" { leave() }
}

pub fn down_in_folio(event: KeyEvent) {
  if shortcut_for(event, [folio_command()]) is not none { input.close_folio() }
}

pub fn down_on_page(event: KeyEvent, phase: Phase) {
  if event.key.starts_with("Arrow") and not (event.ctrl or event.alt or event.meta) {
    event.prevent_default()
    input.take_over()
    @held.get_or_insert(event.code, Held {}).arrow = event.key
  }

  run_shortcut(event, phase)
}

pub fn up_on_page(event: KeyEvent) {
  for _, edit key in @held {
    if key.arrow == event.key { key.arrow = none }
  }
}

type Shortcut = take_up(Tool) | dip | light | keep | folio

pub fn for_tool(tool: Tool) -> shortcuts.Keys { "{Int(tool) + 1}" }

fn folio_command() -> Command<Shortcut> { Command { id: :folio, label: "Folio", keys: "f" } }

fn commands() -> List<Command<Shortcut>> {
  var all = Tool.all.map(tool => Command {
    id: Shortcut.take_up(tool),
    label: tool.title,
    keys: for_tool(tool),
  })

  all.push(Command { id: :dip, label: "Dip", keys: "d" })
  all.push(Command { id: :light, label: "Light", keys: "l" })
  all.push(Command { id: :keep, label: "Keep", keys: "k" })
  all.push(folio_command())
  all
}

fn run_shortcut(event: KeyEvent, phase: Phase) {
  shortcut = shortcut_for(event, commands()) else return
  match shortcut {
    :take_up(tool) => input.choose(tool)
    :dip => input.give(:dip)
    :light => input.toggle_light(phase)
    :keep => input.ask(:keep)
    :folio => input.open_folio()
  }
}

fn shortcut_for(event: KeyEvent, offered: [Command<Shortcut>]) -> Shortcut? {
  // A closed list counts as a text field, and would take a D, even a capital, to mean "Dusk".
  key = KeyEvent { ..event, key: unshifted(event), in_text_field: false, shift: false }
  shortcut = @listener.press(key, offered)

  // A held key does its job once. The listener has still kept the repeat from the list.
  if event.repeat { none } else { shortcut }
}

// With Shift, the key for 4 says that it's "$", or whatever else a keyboard has there.
fn unshifted(event: KeyEvent) -> Str {
  if event.key.parse_digits(10) is not none { return event.key }
  event.code.strip_prefix("Digit") else event.key
}

// Who is working a list. The page can't see into an open one, so it's `unsure` who chose from it
// until the next key. If that key comes up without having gone down, it made the choice.
type Driver = keyboard | held_key | unsure | pointer
type Sign = pointer_down | key_down | key_up | changed | chosen_while_open

table driver_after(driver: Driver, sign: Sign) -> Driver {
  :pointer  | _                  => :pointer
  _         | :pointer_down      => :pointer
  :unsure   | :key_down          => :pointer
  _         | :key_down          => :held_key
  _         | :key_up            => :keyboard
  :held_key | :changed           => :held_key
  _         | :changed           => :unsure
  _         | :chosen_while_open => :unsure
}

fn is_up_or_down(event: KeyEvent) -> Bool { event.key is "ArrowUp" | "ArrowDown" }

fn opens_list(event: KeyEvent) -> Bool {
  if event.alt { return is_up_or_down(event) }
  not event.ctrl and (event.key == "F4" or (event.key is " " | "Enter" and not event.meta))
}

// From here on, it's the open list that hears keys go down and come up.
fn hand_over_keys() {
  stop_tilting()
  stop_repeats()
}

// `:is` lets a browser that doesn't know `:open` answer no, where it would otherwise throw.
fn is_in_open_list(event: KeyEvent) -> Bool {
  list = browser.event_of(event.handle)?.target?.as<HTMLElement>() else return false
  list.matches(":is(:open, :open *)")
}

// Goes round one `<select>`. Opening it, by any means, takes over from the apprentice.
pub view ListKeys(children: view()) {
  var driver = Driver.keyboard
  var waiting_to_open: HTMLSelectElement? = none

  fn notice(sign: Sign) { @driver = driver_after(@driver, sign) }

  // The page can't keep Up or Down from an open list, so one that's tilting has to be let go first.
  fn begin_opening(handle: EventHandle) {
    input.take_over()
    if not is_tilting_up_or_down() { return hand_over_keys() }
    event = browser.event_of(handle) else return
    list = event.target?.as<HTMLSelectElement>() else return
    event.prevent_default()
    list.focus()
    @waiting_to_open = list
  }

  fn up_in_list(event: KeyEvent) {
    notice(:key_up)
    up_on_page(event)
    if not is_up_or_down(event) or is_tilting_up_or_down() { return }
    list = @waiting_to_open.take() else return
    hand_over_keys()

    // If the browser won't open it, it has the focus, and the next press will.
    list.show_picker() catch _ {}
  }

  fn down_in_list(event: KeyEvent) {
    if is_in_open_list(event) {
      event.stop_propagation()
      return
    }

    if opens_list(event) { return begin_opening(event.handle) }

    // On a Mac, these open the list too.
    if is_up_or_down(event) and not event.ctrl and not event.meta { input.take_over() }
    notice(:key_down)
    if event.key.starts_with("Arrow") and @driver is not :pointer { event.stop_propagation() }
  }

  // Going to another window, or to the folio, leaves the focus on the list for when they come back.
  fn lose_focus() {
    @waiting_to_open = none
    if document.has_focus() and not input.is_folio_open { @driver = :keyboard }
  }

  <div
    role="presentation"
    on.mousedown={
      if event.button == 0 { begin_opening(event.handle) }

      // The arrows have another job now, though the focus may not have moved.
      notice(:pointer_down)
      stop_repeats()
    }
    on.click={notice(:chosen_while_open)}
    on.change={notice(:changed)}
    on.keydown={down_in_list(event)}
    on.keyup={up_in_list(event)}
    on.focusout={lose_focus()}
  >
    children()
  </div>
}
