// The words and buttons that lie over the picture.
import icons { Icon }
import widgets/shortcuts { Command }
import ./hand { Tool }
import ./initials_box { InitialsBox }
import ./input { Request }
import ./lists { ListKeys }
import ./pulp { Pulp }
import ./shelf
import ./status { Status }
import ./tally { Tally }
import ./watermarks { Watermark }
import ./workshop { Order }

type Shortcut = choose(Tool) | give(Order) | ask(Request) | open_folio | close_folio

var listener = shortcuts.Listener()

fn key_for(tool: Tool) -> shortcuts.Keys { "{Int(tool) + 1}" }

pub fn run_shortcut(event: KeyEvent, status: Status) {
  var commands = Tool.all.map(tool => Command {
    id: Shortcut.choose(tool),
    label: tool.title,
    keys: key_for(tool),
  })

  commands.push(Command { id: :give(:dip), label: "Dip", keys: "d" })
  commands.push(Command { id: :give(light_order(status)), label: "Light", keys: "l" })
  commands.push(Command { id: :ask(:keep), label: "Keep", keys: "k" })
  commands.push(Command { id: :open_folio, label: "Folio", keys: "f" })
  run(event, commands)
}

pub fn run_folio_shortcut(event: KeyEvent) {
  run(event, [Command { id: Shortcut.close_folio, label: "Close", keys: "f" }])
}

fn run(event: KeyEvent, commands: [Command<Shortcut>]) {
  // A closed list counts as a text field, and would take a D, even a capital, to mean "Dusk".
  key = KeyEvent { ..event, key: unshifted(event), in_text_field: false, shift: false }
  shortcut = @listener.press(key, commands) else return

  // A held key does its job once. The listener has still kept the repeat from the list.
  if event.repeat { return }
  match shortcut {
    :choose(tool) => input.choose(tool)
    :give(order) => input.give(order)
    :ask(request) => input.ask(request)
    :open_folio => input.open_folio()
    :close_folio => input.close_folio()
  }
}

// With Shift, the key for 4 says that it's "$", or whatever else a keyboard has there.
fn unshifted(event: KeyEvent) -> Str {
  if event.key.parse_digits(10) is not none { return event.key }
  event.code.strip_prefix("Digit") else event.key
}

fn light_order(status: Status) -> Order {
  if status.phase.is_at_light() { :return_to_vat } else { :hold_to_light }
}

fn hint(status: Status) -> Text {
  if input.is_watching {
    return "The apprentice is at work. Touch anything to take over."
  }

  status.hint(input.tool)
}

pub view Heading(status: Status) {
  <header>
    <hgroup>
      <h1>"Pulling a Paper Sheet"</h1>
      <p role="status">{status.phase.describe()}</p>
    </hgroup>
    <Keepsakes status={status}/>
    <Account tally={status.tally}/>
  </header>
}

view Keepsakes(status: Status) {
  <div class="keepsakes">
    if status.phase is :lit(held) { <KeepButton is_kept={shelf.has_copy_of(held.number)}/> }
    if status.phase is :from_folio(key, _) {
      <button class="keep" data-tip="Take it out of the folio" on.click={shelf.discard(key)}>
        "Discard"
      </button>
    }
    if status.phase.is_at_light() {
      <button
        aria-label="Save picture"
        data-tip="Save a picture of this sheet"
        on.click={input.ask(:save_picture)}
      >
        <Icon name={icons.download}/><span>"Save picture"</span>
      </button>
    }
    <button
      aria-label="Folio"
      data-tip="The folio of sheets that you've kept"
      data-tip-keys="F"
      on.click={input.open_folio()}
    >
      <Icon name={icons.book_image}/><span>"Folio"</span>
    </button>
  </div>
}

// It's never `disabled`, which would take the focus from it.
view KeepButton(is_kept: Bool) {
  <button
    class="keep"
    aria-disabled={is_kept}
    data-tip={if is_kept { "Its copy is in the folio" } else { "Put a copy in the folio" }}
    data-tip-keys="K"
    on.click={input.ask(:keep)}
  >
    if is_kept { "Kept" } else { "Keep" }
  </button>
}

view Account(tally: Tally) {
  <div class="account">
    <div class="bar" aria-hidden="true">
      <span class="floating" style.width="{tally.floating}%"></span>
      <span class="settled" style.width="{tally.settled}%"></span>
      <span class="spilled" style.width="{tally.spilled}%"></span>
    </div>
    <ul aria-label="Where the fiber is">
      <li class="floating">"{tally.floating}% floating"</li>
      <li class="settled">"{tally.settled}% settled"</li>
      <li class="spilled">"{tally.spilled}% spilled"</li>
    </ul>
  </div>
}

// The box is only ever hidden. If it were removed while someone typed in it, Stet would tell them
// that their text may not have been saved.
pub view Bench(status: Status, is_shown: Bool) {
  <footer hidden={not is_shown}>
    if shelf.notice is some(words) {
      <p class="hint" role="alert">{words}</p>
    } else {
      <p class="hint">{hint(status)}</p>
    }
    <div class="bench">
      if is_shown {
        <div role="group" aria-label="Tools">
          for tool in Tool.all { <ToolButton tool={tool}/> }
        </div>
        <Choices status={status}/>
      }
      <InitialsBox/>
      if is_shown { <Steps status={status}/> }
    </div>
  </footer>
}

view ToolButton(tool: Tool) {
  <button
    class="ghost tool-{tool.name}"
    aria-label={tool.title}
    aria-pressed={input.tool == tool and not input.is_watching}
    data-tip={tool.title}
    data-tip-keys={key_for(tool)}
    on.click={input.choose(tool)}
  >
    match tool {
      :tilt => { <Icon name={icons.move}/><span>{tool.title}</span> }
      :stir => { <Icon name={icons.shell}/><span>{tool.title}</span> }
      :drip => { <Icon name={icons.droplet}/><span>{tool.title}</span> }
      :wire => { <Icon name={icons.spline}/><span>{tool.title}</span> }
      else => <i class="swatch"></i>
    }
  </button>
}

view Choices(status: Status) {
  <div>
    <ListKeys>
      <select
        aria-label="Pulp"
        data-tip="The pulp in the vat"
        value={status.pulp}
        on.change={input.give(:fill_vat(value))}
      >
        for pulp in Pulp.all { <option value={pulp.name}>{pulp.title}</option> }
      </select>
    </ListKeys>
    <ListKeys>
      <select
        aria-label="Watermark"
        data-tip="The wires on the screen"
        value={status.watermark}
        on.change={input.give(if value is some(chosen) { :fit(chosen) } else { :fit_drawing })}
      >
        if status.has_drawing { <option value="">"Your own"</option> }
        for watermark in Watermark.all {
          <option value={watermark.name}>{watermark.title}</option>
        }
      </select>
    </ListKeys>
  </div>
}

view Steps(status: Status) {
  is_lit = status.phase.is_at_light()

  <div>
    <button
      class.primary={is_lit or status.phase is :bare}
      data-tip="Scoop up pulp"
      data-tip-keys="D"
      on.click={input.give(:dip)}
    >
      "Dip"
    </button>
    <button
      class="lift"
      class.primary={status.phase is :drained}
      disabled={not is_lit and not status.can_lift}
      data-tip="Between the vat and the window"
      data-tip-keys="L"
      on.click={input.give(light_order(status))}
    >
      if is_lit { "Back to the vat" } else { "Hold to the light" }
    </button>
    <button
      class="ghost"
      aria-label="Watch"
      aria-pressed={input.is_watching}
      data-tip="Let the apprentice work"
      on.click={input.toggle_watching()}
    >
      <Icon name={icons.eye}/><span>"Watch"</span>
    </button>
  </div>
}
