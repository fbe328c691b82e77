// The words and buttons that lie over the picture.
import icons { Icon }
import ./hand { Tool }
import ./initials_box { InitialsBox }
import ./input
import ./keys { ListKeys }
import ./pulp { Pulp }
import ./shelf
import ./status { Status }
import ./tally { Tally }
import ./watermarks { Watermark }

fn hint(status: Status) -> Text {
  if input.is_watching {
    return "The apprentice is at work. Touch anything to take over."
  }

  status.hint(input.tool)
}

pub view Heading(status: Status) {
  <header>
    <hgroup>
      <h1>"Pulling a Paper Sheet"</h1>
      <p role="status">{status.phase.describe()}</p>
    </hgroup>
    <Keepsakes status={status}/>
    <Account tally={status.tally}/>
  </header>
}

view Keepsakes(status: Status) {
  <div class="keepsakes">
    if status.phase is :lit(held) { <KeepButton is_kept={shelf.has_copy_of(held.number)}/> }
    if status.phase is :from_folio(key, _) {
      <button class="keep" data-tip="Take it out of the folio" on.click={shelf.discard(key)}>
        "Discard"
      </button>
    }
    if status.phase.is_at_light() {
      <button
        aria-label="Save picture"
        data-tip="Save a picture of this sheet"
        on.click={input.ask(:save_picture)}
      >
        <Icon name={icons.download}/><span>"Save picture"</span>
      </button>
    }
    <button
      aria-label="Folio"
      data-tip="The folio of sheets that you've kept"
      data-tip-keys="F"
      on.click={input.open_folio()}
    >
      <Icon name={icons.book_image}/><span>"Folio"</span>
    </button>
  </div>
}

// It's never `disabled`, which would take the focus from it.
view KeepButton(is_kept: Bool) {
  <button
    class="keep"
    aria-disabled={is_kept}
    data-tip={if is_kept { "Its copy is in the folio" } else { "Put a copy in the folio" }}
    data-tip-keys="K"
    on.click={input.ask(:keep)}
  >
    if is_kept { "Kept" } else { "Keep" }
  </button>
}

view Account(tally: Tally) {
  <div class="account">
    <div class="bar" aria-hidden="true">
      <span class="floating" style.width="{tally.floating}%"></span>
      <span class="settled" style.width="{tally.settled}%"></span>
      <span class="spilled" style.width="{tally.spilled}%"></span>
    </div>
    <ul aria-label="Where the fiber is">
      <li class="floating">"{tally.floating}% floating"</li>
      <li class="settled">"{tally.settled}% settled"</li>
      <li class="spilled">"{tally.spilled}% spilled"</li>
    </ul>
  </div>
}

// The box is only ever hidden. If it were removed while someone typed in it, Stet would tell them
// that their text may not have been saved.
pub view Bench(status: Status, is_shown: Bool) {
  <footer hidden={not is_shown}>
    if shelf.notice is some(words) {
      <p class="hint" role="alert">{words}</p>
    } else {
      <p class="hint">{hint(status)}</p>
    }
    <div class="bench">
      if is_shown {
        <div role="group" aria-label="Tools">
          for tool in Tool.all { <ToolButton tool={tool}/> }
        </div>
        <Choices status={status}/>
      }
      <InitialsBox/>
      if is_shown { <Steps status={status}/> }
    </div>
  </footer>
}

view ToolButton(tool: Tool) {
  <button
    class="ghost tool-{tool.name}"
    aria-label={tool.title}
    aria-pressed={input.tool == tool and not input.is_watching}
    data-tip={tool.title}
    data-tip-keys={keys.for_tool(tool)}
    on.click={input.choose(tool)}
  >
    match tool {
      :tilt => { <Icon name={icons.move}/><span>{tool.title}</span> }
      :stir => { <Icon name={icons.shell}/><span>{tool.title}</span> }
      :drip => { <Icon name={icons.droplet}/><span>{tool.title}</span> }
      :wire => { <Icon name={icons.spline}/><span>{tool.title}</span> }
      else => <i class="swatch"></i>
    }
  </button>
}

fn fit(name: Str) {
  input.give(if Watermark.from_name(name) is some(chosen) { :fit(chosen) } else { :fit_drawing })
}

view Choices(status: Status) {
  <div>
    <ListKeys>
      <select
        aria-label="Pulp"
        data-tip="The pulp in the vat"
        value={status.pulp}
        on.change={input.give(:fill_vat(value))}
      >
        for pulp in Pulp.all { <option value={pulp.name}>{pulp.title}</option> }
      </select>
    </ListKeys>
    <ListKeys>
      <select
        aria-label="Watermark"
        data-tip="The wires on the screen"
        value={if status.figure is :watermark(fitted) { fitted.name } else { "own" }}
        on.change={fit(value)}
      >
        if status.has_drawing { <option value="own">"Your own"</option> }
        for watermark in Watermark.all {
          <option value={watermark.name}>{watermark.title}</option>
        }
      </select>
    </ListKeys>
  </div>
}

view Steps(status: Status) {
  is_lit = status.phase.is_at_light()

  <div>
    <button
      class.primary={is_lit or status.phase is :bare}
      data-tip="Scoop up pulp"
      data-tip-keys="D"
      on.click={input.give(:dip)}
    >
      "Dip"
    </button>
    <button
      class="lift"
      class.primary={status.phase is :drained}
      disabled={not is_lit and not status.can_lift}
      data-tip="Between the vat and the window"
      data-tip-keys="L"
      on.click={input.toggle_light(status.phase)}
    >
      if is_lit { "Back to the vat" } else { "Hold to the light" }
    </button>
    <button
      class="ghost"
      aria-label="Watch"
      aria-pressed={input.is_watching}
      data-tip="Let the apprentice work"
      on.click={input.toggle_watching()}
    >
      <Icon name={icons.eye}/><span>"Watch"</span>
    </button>
  </div>
}
