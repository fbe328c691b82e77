// The open folio, which covers the page.
import browser
import icons { Icon }
import widgets/dialog { Dialog }
import ./double_press
import ./folio { Kept }
import ./input
import ./keys
import ./portrait
import ./shelf

pub view Gallery(has_gpu: Bool) {
  <Dialog
    class="folio"
    aria-label="Folio"
    on.close={input.close_folio()}
    on.pointerdown={double_press.pointer_down(event)}
    on.keydown={keys.down_in_folio(event)}
  >
    <div class="cover">
      <h2>"The folio"</h2>
      if shelf.contents is some(contents) {
        <p>"{contents.sheets.size} of {folio.capacity} sheets"</p>
      }
      <button on.click={input.close_folio()}><Icon name={icons.x}/>"Close"</button>
    </div>
    if shelf.contents is some(contents) {
      if contents.sheets.is_empty() {
        <p class="blank">
          <strong>"The folio is empty."</strong>
          " To keep a sheet, hold it to the light, and press Keep or K."
        </p>
      } else {
        <ol>
          for kept in contents.sheets key kept.key {
            <li><Mount kept={kept} has_gpu={has_gpu}/></li>
          }
        </ol>
      }
    } else if shelf.is_refused {
      <p class="blank">
        <strong>"The folio can't be opened."</strong>
        " This browser won't let the page use its storage."
      </p>
    }
  </Dialog>
}

view Mount(kept: Kept, has_gpu: Bool) {
  sheet = kept.leaf.sheet

  <button class="plain mount" on.click={input.borrow(kept)}>
    <span class="glow">
      if has_gpu {
        <canvas width="400" height="280" on.mount={portrait.draw_small(element, sheet)}></canvas>
      }
    </span>
    <span>{sheet.label.describe()}</span>
  </button>
}
