// The workshop, and all that draws it. app.stet calls these methods.
import browser
import graphics as g
import shading { Camera2d, Vec2, vec2 }
import ./apprentice { Apprentice }
import ./camera { Viewport }
import ./folio { Kept }
import ./hand { Worker }
import ./initials { Initials }
import ./layout
import ./painter { Painter }
import ./status { Status }
import ./viewing { Viewing }
import ./wire { Wire }
import ./workshop { Order, Workshop }

// All that's on the GPU. It only shows the World, so it can be made again if the GPU is lost.
pub type Scenery { painter: Painter, viewing: Viewing }

pub fn Scenery.new() -> Scenery { Scenery { painter: Painter(), viewing: Viewing() } }

pub type World {
  pub readonly workshop: Workshop,
  apprentice: Apprentice = Apprentice(),

  // They begin at work, so the first step doesn't send them back to it and lose their first jobs.
  is_apprentice_working: Bool = true,
  apprentice_press: Vec2? = none,
  pub readonly view: Camera2d = camera.for_viewport(Viewport { size: vec2(960, 600) }),
  undrawn_steps: Size = 0,
}

pub fn World.new(seed: u16, take drawing: List<Wire>, letters: Initials) -> World {
  var workshop = Workshop(layout.full, seed, drawing: drawing)
  workshop.obey(:fit(:fish))
  workshop.obey(:sign(letters))
  workshop.obey(:dip)
  World { workshop }
}

pub fn World.resize(edit self, viewport: Viewport) {
  // The picture may move under a pointer that hasn't.
  resized = camera.for_viewport(viewport)
  if resized != @view { @workshop.end_stroke() }
  @view = resized
}

pub fn World.obey(edit self, order: Order) { @workshop.obey(order) }

pub fn World.pause(edit self) {
  @workshop.pause()

  // The apprentice's hand waits where it is, but a person's may be anywhere when the folio closes.
  if not @is_apprentice_working { @workshop.end_stroke() }
}

pub fn World.resume(edit self) { @workshop.resume() }

pub fn World.borrow(edit self, kept: Kept) { @workshop.borrow(kept) }

pub fn World.give_up(edit self, key: Str) { @workshop.give_up(key) }

pub fn World.status(self) -> Status { @workshop.status() }

// Moves on by a step.
pub fn World.step(edit self, worker: Worker) {
  // The apprentice keeps and discards nothing, and waits while the folio is open.
  claim never uses Storage
  claim if worker is :nobody { identical(self, old self) }

  working = match worker {
    :nobody => return
    :person(hand) => {
      if @is_apprentice_working { @workshop.end_stroke() }
      hand
    }
    :apprentice => {
      if not @is_apprentice_working { @apprentice.resume(@workshop) }
      @apprentice.step(edit @workshop)
    }
  }

  @is_apprentice_working = worker is :apprentice
  @apprentice_press = if @is_apprentice_working and working.is_pressed { working.at } else { none }
  @workshop.step(working)
  @undrawn_steps += 1
}

pub fn World.take_new_drawing(edit self) -> List<Wire>? { @workshop.take_new_drawing() }

pub fn World.draw(edit self, edit scenery: Scenery, canvas: HTMLCanvasElement) {
  var picture = g.Frame.new(canvas)
  (vat, raised) = (@workshop.vat(), @workshop.line.raised())
  pixel_size = @view.size.y / F32(picture.height)
  steps = replace(edit @undrawn_steps, 0)
  var overlay: g.Texture? = none
  if raised < 1 {
    scenery.painter.follow(@workshop.mold, vat, @view, steps)
    overlay = scenery.painter.draw_overlay(edit picture, @workshop, pixel_size)
  }

  // An order can lift a sheet between two steps, so this can't wait for the next.
  scenery.viewing.follow(@workshop.line, @workshop.whereabouts.borrowed())
  picture.render_to_screen(shading.black, (edit pass) => {
    // The vat drops out of view as the eye rises.
    pass.camera = Camera2d { ..@view, top_left: @view.top_left - vec2(0, raised * @view.size.y) }
    if overlay is some(drawn) {
      scenery.painter.draw(edit pass, @workshop, drawn, pixel_size)
    }

    if @apprentice_press is some(at) { painter.draw_press(edit pass, at) }
    if raised > 0 {
      scenery.viewing.draw(edit pass, @workshop.line, @view, pixel_size, @workshop.loft_time())
    }
  })
}
