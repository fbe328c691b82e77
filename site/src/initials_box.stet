// The box that initials are typed in. The browser keeps its letters from one visit to the next.
import browser
import ./initials { Initials }
import ./input
import ./keys

const id = "initials"
const storage_key = "initials"

pub var letters: Initials = load()

var box: HTMLInputElement? = none
var is_owed_focus = false

// Initials that can't be read are left out.
fn load() -> Initials {
  Initials.of(Storage.get(:local, storage_key) else return "") else ""
}

// The page's outermost element hears the keys when nothing has the focus.
pub fn leave() {
  if @box is some(field) { field.blur() }
}

// The box is hidden while there's no GPU. If it had the focus, it gets that back afterward.
pub fn step_away() {
  if document.active_element?.id == id { @is_owed_focus = true }
  leave()
}

pub fn come_back() {
  if replace(edit @is_owed_focus, false) { Window.focus(id) }
}

// Tab selects the letters, and a stray digit would otherwise take their place and then be dropped.
fn refuse_strays(handle: EventHandle) {
  event = browser.event_of(handle)?.as<InputEvent>() else return
  if event.data is some(text) and initials.from_typed(text).is_empty() { event.prevent_default() }
}

fn change(typed: Str) {
  kept = initials.from_typed(typed)

  // Rewriting the text, even to make a capital, would send the caret to the end.
  if kept != typed and @box?.selection_start is some(caret) {
    Window.place_caret(id, initials.from_typed(String.slice(typed, 0, caret)))
  }

  if kept == @letters { return }
  @letters = kept
  input.give(:sign(kept))

  // If the browser won't store them, they still last until the page is reloaded.
  _ = Storage.set(:local, storage_key, kept)
}

pub view InitialsBox() {
  // If the value were Initials, the handler would hear only text that needs no tidying.
  shown: Text = @letters

  <input
    id={id}
    aria-label="Initials"
    placeholder="Initials"
    data-tip="Type them before you dip"
    autocomplete="off"
    autocapitalize="characters"
    autocorrect="off"
    spellcheck="false"
    value={shown}
    on.mount={@box = element}
    on.keydown={keys.down_in_box(event, leave)}
    on.beforeinput={refuse_strays(event.handle)}
    on.input={change(value)}
  />
}
