// What a key does depends on where the focus is, and one press does one job at most. So once the
// focus has moved, a key that's still held stops repeating. This comes before every key handler.
import browser
import page

// The codes of the keys that went down with the focus where it is now.
var may_repeat = Set<Text>()

task drop_stray_repeats {
  window.on_keydown(event => key_down(event), capture: true)
  window.on_focusin(_ => stop_repeats(), capture: true)
  window.on_focusout(_ => stop_repeats(), capture: true)
}

fn key_down(event: KeyboardEvent) {
  if not event.repeat {
    _ = @may_repeat.add(event.code)
  } else if not @may_repeat.has(event.code) {
    event.prevent_default()
    event.stop_propagation()
  }
}

// Moving the focus is Tab's one job, so it goes on.
pub fn stop_repeats() { @may_repeat.retain(code => code == "Tab") }

// For as long as the caller's element is drawn, a key does nothing to the page, even if it's still
// held afterward.
pub fn ignore_all() { window.on_keydown(event => ignore(event), capture: true) }

fn ignore(event: KeyboardEvent) {
  _ = @may_repeat.swap_remove(event.code)
  event.stop_propagation()

  // The browser works a dialog by itself. Its other keys, such as F5, are left to it.
  if page.exists("dialog") and event.key is "Enter" | " " | "Escape" | "Tab" {
    event.prevent_default()
  }
}
