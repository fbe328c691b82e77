// A sheet by itself, level and lit from behind, with plain black outside it.
import browser
import graphics as g
import shading { Camera2d, Vec2, black, vec2 }
import ./backlight { GpuSheet, Lit }
import ./line { Placement }
import ./mold { Pulled }
import ./viewing

const saved_width = 1500
const saved_height = 1050

// This has the saved picture's shape, and leaves room for the strands at a ragged edge.
const scene = vec2(175, 122.5)
const camera = Camera2d { top_left: -scene / 2, size: scene }

fn lit(sheet: Pulled) -> Lit {
  GpuSheet(sheet.picture, sheet.label).lit(Placement { center: Vec2.zero(), across: vec2(1, 0) })
}

// Strands are too fine to see at this size, as they are on the line.
pub fn draw_small(canvas: HTMLCanvasElement, sheet: Pulled) {
  small = lit(sheet)
  g.Frame.new(canvas).render_to_screen(black, (edit pass) => {
    pass.camera = camera
    viewing.draw_sheet(edit pass, small)
  })
}

// It's drawn afresh, from the sheet alone, so the window and the loft have no part in it.
fn draw_large(sheet: Pulled) -> g.Texture {
  held = lit(sheet)
  var strands = viewing.new_strands()
  held.paper.lay(edit strands)
  g.create_texture_by_drawing(saved_width, saved_height, black.opaque(), (edit pass) => {
    pass.camera = camera
    viewing.draw_sheet(edit pass, held)
    viewing.draw_strands(edit pass, held, strands, scene.y / F32(saved_height))
  })
}

pub action download(sheet: Pulled) {
  overlap if running

  pixels = Uint8ClampedArray(Uint32Array(await draw_large(sheet).read()).buffer)
  canvas = OffscreenCanvas(saved_width, saved_height)
  pen = canvas.get_context("2d", alpha: false) else panic("a new canvas has a 2D context")
  pen.put_image_data(ImageData(pixels, saved_width), 0, 0)
  png = await canvas.convert_to_blob(type: "image/png")
  Files.download(
    Files.from_bytes("paper-sheet.png", "image/png", (await png.array_buffer()).list())
  )
}
