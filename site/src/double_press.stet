// The second half of a double click or tap on a button does nothing, whatever it lands on. Stet
// drops it only if another control has taken the button's place.
import browser

const longest_gap_ms = 500.0
const farthest_pixels = 10.0

// Where and when a press on a button was let go, which is when the button does its job.
data Click { x: F64, y: F64, time: F64 }

var latest: Click? = none
var is_dropping = false

// A handler of `on.pointerdown` has to ask this, since it runs before `pointer_down` does.
pub fn is_second_half(event: PointerEvent) -> Bool {
  click = @latest else return false

  // This goes by the events' own times, since the first click may keep the page busy for longer.
  event.time_stamp - click.time <= longest_gap_ms
    and (event.client_x - click.x).hypot(event.client_y - click.y) <= farthest_pixels
}

// Every press has to come here. A `Dialog` keeps its own from the page, so it calls this too.
pub fn pointer_down(event: PointerEvent) { @is_dropping = is_second_half(event) }

// A disabled button gets no click, but it does get this.
pub fn pointer_up(event: PointerEvent) {
  if @is_dropping or event.button != 0 { return }
  if browser.event_of(event.handle)?.target_element?.closest("button") is none { return }
  @latest = Click { x: event.client_x, y: event.client_y, time: event.time_stamp }
}

// A mousedown is what moves the focus and opens a list. A click with no `detail` comes from a key.
pub fn guard(page: HTMLElement) {
  page.on_mousedown(event => drop(event), capture: true)
  page.on_click(event => if event.detail > 0 { drop(event) }, capture: true)
}

fn drop(event: Event) {
  if not @is_dropping { return }
  event.prevent_default()
  event.stop_propagation()
}
