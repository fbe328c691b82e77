// The page: it passes input to the world, steps it 60 times a second, and draws it on each frame.
import browser
import gpu
import graphics
import page
import shading { vec2 }
import site
import widgets/dialog { ConfirmDialog }
import widgets/tooltips { Tooltips }
import ./camera { Viewport }
import ./controls { Bench, Heading }
import ./double_press
import ./drawing
import ./gallery { Gallery }
import ./initials_box
import ./input { Request }
import ./keys
import ./portrait
import ./shelf
import ./status { Status }
import ./workshop
import ./world { Scenery, World }

// Only keeping and discarding write a file. `in_turn` just takes a lock, which counts as storage.
claim never uses Storage.set_file except [shelf.add_copy, shelf.remove, shelf.in_turn]
claim never uses shelf.remove except [shelf.discard]

const config = site.Config { wasm: ["site/src/mold"] }
const step_seconds = F64(workshop.step_seconds)

var canvas: HTMLCanvasElement? = none
var has_gpu: Bool? = none
var gpus_lost = 0
var shown = Status {}

// A browser may take its GPU away, as after a long sleep, and then have none for a while.
task find_gpu {
  loop {
    @has_gpu = await gpu.start()
    if @has_gpu == true {
      initials_box.come_back()
      await gpu.lost()
      @has_gpu = none
      @gpus_lost += 1
    } else {
      initials_box.step_away()
    }

    await sleep(2s)
  }
}

// The world outlasts each GPU, and stands still while there's none.
task keep_world {
  run while @canvas is some(canvas)

  var world = World.new(1, drawing.load(), initials_box.letters)
  loop {
    now = await Window.next_frame()
    if @has_gpu == true { await play(edit world, canvas, now) }
  }
}

// Returns once this GPU is lost. A hidden tab may have found another by its next frame.
fn play(edit world: World, canvas: HTMLCanvasElement, start: F64) {
  lost_before = @gpus_lost
  var scenery = Scenery()

  // There has been nothing to see, so no press was aimed at anything.
  input.forget_presses()
  var last_frame = start, unspent = step_seconds / 4.0
  loop {
    now = await Window.next_frame()
    if @gpus_lost != lost_before { return }

    // Steps are all the same length. A hidden tab gets no frames, so the gap is limited.
    unspent = min(unspent + (now - last_frame) / 1000.0, 4.25 * step_seconds)
    last_frame = now
    graphics.resize_to_display(canvas)
    viewport = measure(canvas)
    world.resize(viewport)
    for request in input.take_requests() { meet(request, edit world) }
    while unspent >= step_seconds {
      world.step(input.take_worker(world.view, viewport.size, keys.lean()))
      unspent -= step_seconds
    }

    if world.take_new_drawing() is some(wires) { drawing.save(wires) }

    // The open folio covers the whole window.
    if not input.is_folio_open { world.draw(edit scenery, canvas) }
    @shown = world.status()
  }
}

fn meet(request: Request, edit world: World) {
  match request {
    :give(order) => world.obey(order)
    :pause => world.pause()
    :borrow(kept) => world.borrow(kept)
    :give_up(key) => world.give_up(key)
    :resume => world.resume()
    :keep => if world.status().phase is :lit(held) and not shelf.has_copy_of(held.number) {
      input.take_over()
      shelf.keep(held.number, world.workshop.in_hands() else panic("it's at the light"))
    }
    :save_picture => if world.workshop.in_hands() is some(sheet) {
      input.take_over()
      portrait.download(sheet)
    }
  }
}

// The controls' size depends on the device and its fonts, as well as on the window.
fn measure(canvas: HTMLCanvasElement) -> Viewport {
  Viewport {
    size: vec2(F32(max(canvas.client_width, 1)), F32(max(canvas.client_height, 1))),
    header: F32(page.rect("header")?.height else 0),
    footer: F32(page.rect("footer")?.height else 0),
  }
}

view Page() {
  <main
    class="dark"
    on.mount={double_press.guard(element)}
    on.pointerdown={double_press.pointer_down(event)}
    on.pointerup={double_press.pointer_up(event)}
    on.keydown={keys.down_on_page(event, @shown.phase)}
    on.keyup={keys.up_on_page(event)}
  >
    <canvas
      role="img"
      aria-label="A papermaker's screen, held over a vat of pulp. Drag or use the arrow keys to tilt it."
      on.mount={@canvas = element}
      on.pointerdown={
        if double_press.is_second_half(event) { return }

        // A finger that drags doesn't move the focus by itself.
        initials_box.leave()
        input.press(event)
      }
      on.pointermove={input.follow(event)}
      on.pointerup={input.release(event)}
      on.pointercancel={input.release(event)}
    ></canvas>
    if @has_gpu == false {
      <p class="no-gpu" on.mount={keys.ignore_all()}>"This page needs WebGPU."</p>
    } else {
      <Heading status={@shown}/>
    }
    <Bench status={@shown} is_shown={@has_gpu != false}/>
    if input.is_folio_open and @has_gpu != false { <Gallery has_gpu={@has_gpu == true}/> }
    <ConfirmDialog/>
    <Tooltips/>
  </main>
}
