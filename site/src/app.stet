// The page: it passes input to the world, steps it 60 times a second, and draws it on each frame.
import browser
import gpu
import graphics
import shading
import site
import ./hand { Hand, Tool }
import ./world { World }

const config = site.Config { wasm: ["site/src/mold"] }
const step_seconds = 1.0 / 60.0

var screen: HTMLCanvasElement? = none
var has_gpu: Bool? = none
var pointer: Pointer? = none
var tool = Tool.tilt
var orders: List<Order> = []

type Order = dip | hold_to_light

// `at` runs from (0, 0) to (1, 1) across the window.
data Pointer { at: shading.Vec2, is_pressed: Bool }

fn follow(event: PointerEvent, is_pressed: Bool) {
  at = shading.vec2(F32(event.x / max(event.width, 1.0)), F32(event.y / max(event.height, 1.0)))
  @pointer = Pointer { at, is_pressed }
}

// A browser may take its GPU away, as after a long sleep, and then have none for a while.
task find_gpu {
  loop {
    @has_gpu = await gpu.start()
    if @has_gpu == true {
      await gpu.lost()
      @has_gpu = none
    }

    await sleep(2s)
  }
}

task play {
  run while @has_gpu == true and @screen is some(canvas)

  var world = World.new(1)
  var last_frame = await Window.next_frame(), unspent = step_seconds / 4.0
  loop {
    now = await Window.next_frame()

    // Steps are all the same length. A hidden tab gets no frames, so the gap is limited.
    unspent = min(unspent + (now - last_frame) / 1000.0, 4.25 * step_seconds)
    last_frame = now
    graphics.resize_to_display(canvas)
    world.resize(shading.vec2(F32(max(canvas.client_width, 1)), F32(max(canvas.client_height, 1))))
    var hand = Hand { tool: @tool }
    if @pointer is some(seen) {
      (hand.at, hand.is_pressed) = (world.place_at(seen.at), seen.is_pressed)
    }

    for order in replace(edit @orders, []) {
      match order {
        :dip => world.workshop.dip()
        :hold_to_light => world.workshop.hold_to_light()
      }
    }

    while unspent >= step_seconds {
      world.step(hand)
      unspent -= step_seconds
    }

    world.draw(canvas)
  }
}

view Page() {
  <main>
    <canvas
      role="img"
      aria-label="A papermaker's screen, held over a vat of pulp. Drag to tilt it."
      on.mount={@screen = element}
      on.pointerdown={follow(event, true)}
      on.pointermove={follow(event, @pointer?.is_pressed == true)}
      on.pointerup={follow(event, false)}
      on.pointercancel={follow(event, false)}
    ></canvas>
    <footer>
      for choice in Tool.all {
        <button on.click={@tool = choice}>{choice.title}</button>
      }
      <button on.click={@orders.push(:dip)}>"Dip"</button>
      <button on.click={@orders.push(:hold_to_light)}>"Hold to the light"</button>
    </footer>
    if @has_gpu == false { <p>"This page needs WebGPU."</p> }
  </main>
}
