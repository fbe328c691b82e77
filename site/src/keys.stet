// What a key does depends on where the focus is, and one press does one job at most. So once the
// focus has moved, a key that's still held stops repeating. This comes before every key handler.
import browser
import page
import widgets/shortcuts { Command }
import ./hand { Tool }
import ./input
import ./status { Phase }

// The codes of the keys that went down with the focus where it is now.
var may_repeat = Set<Text>()

task drop_stray_repeats {
  window.on_keydown(event => key_down(event), capture: true)
  window.on_focusin(_ => stop_repeats(), capture: true)
  window.on_focusout(_ => stop_repeats(), capture: true)
}

fn key_down(event: KeyboardEvent) {
  if not event.repeat {
    _ = @may_repeat.add(event.code)
  } else if not @may_repeat.has(event.code) {
    event.prevent_default()
    event.stop_propagation()
  }
}

// Moving the focus is Tab's one job, so it goes on.
pub fn stop_repeats() { @may_repeat.retain(code => code == "Tab") }

// For as long as the caller's element is drawn, a key does nothing to the page, even if it's still
// held afterward.
pub fn ignore_all() { window.on_keydown(event => ignore(event), capture: true) }

fn ignore(event: KeyboardEvent) {
  _ = @may_repeat.swap_remove(event.code)
  event.stop_propagation()

  // The browser works a dialog by itself. Its other keys, such as F5, are left to it.
  if page.exists("dialog") and event.key is "Enter" | " " | "Escape" | "Tab" {
    event.prevent_default()
  }
}

type Shortcut = take_up(Tool) | dip | light | keep | folio

var listener = shortcuts.Listener()

pub fn for_tool(tool: Tool) -> shortcuts.Keys { "{Int(tool) + 1}" }

fn folio_command() -> Command<Shortcut> { Command { id: :folio, label: "Folio", keys: "f" } }

fn commands() -> List<Command<Shortcut>> {
  var all = Tool.all.map(tool => Command {
    id: Shortcut.take_up(tool),
    label: tool.title,
    keys: for_tool(tool),
  })

  all.push(Command { id: :dip, label: "Dip", keys: "d" })
  all.push(Command { id: :light, label: "Light", keys: "l" })
  all.push(Command { id: :keep, label: "Keep", keys: "k" })
  all.push(folio_command())
  all
}

pub fn run_shortcut(event: KeyEvent, phase: Phase) {
  shortcut = shortcut_for(event, commands()) else return
  match shortcut {
    :take_up(tool) => input.choose(tool)
    :dip => input.give(:dip)
    :light => input.toggle_light(phase)
    :keep => input.ask(:keep)
    :folio => input.open_folio()
  }
}

pub fn down_in_folio(event: KeyEvent) {
  if shortcut_for(event, [folio_command()]) is not none { input.close_folio() }
}

fn shortcut_for(event: KeyEvent, offered: [Command<Shortcut>]) -> Shortcut? {
  // A closed list counts as a text field, and would take a D, even a capital, to mean "Dusk".
  key = KeyEvent { ..event, key: unshifted(event), in_text_field: false, shift: false }
  shortcut = @listener.press(key, offered)

  // A held key does its job once. The listener has still kept the repeat from the list.
  if event.repeat { none } else { shortcut }
}

// With Shift, the key for 4 says that it's "$", or whatever else a keyboard has there.
fn unshifted(event: KeyEvent) -> Str {
  if event.key.parse_digits(10) is not none { return event.key }
  event.code.strip_prefix("Digit") else event.key
}
