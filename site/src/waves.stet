// Shallow water, moving over an uneven floor. This only works out how much water would cross each
// side of each cell. The Screen does the passing, so no slip here can make or lose any fiber.
import shading { Vec2, clamp }
import ./cell { Cell }
import ./layout { Layout }
import ./measures

// A wave can cross at most half a cell at a time, so each step is cut into ticks to let it go
// faster. Speeds are in cells for each tick.
pub const ticks_per_step = 3
const gravity: F32 = 0.24
const top_speed: F32 = 0.22
const push_at_full_tilt: F32 = 0.0032
const drag: F32 = 0.002
const floor_drag: F32 = 0.002

// In water deeper than this, waves would outrun the ticks and grow without limit.
const deepest_flow: F32 = 1.8

// The water at a cell's right side (x) and its bottom side (y). `crossed` is the depth of water
// that went over in the last step, which is negative if it went left or up.
pub data Current { velocity: Vec2 = Vec2.zero(), crossed: Vec2 = Vec2.zero() }

data Column { floor: F32 = 0, level: F32 = 0, next_level: F32 = 0 }

pub type Waves { layout: Layout, pub readonly currents: List<Current>, columns: List<Column> }

pub fn Waves.new(layout: Layout) -> Waves {
  count = layout.cell_count()
  Waves { layout, currents: List.filled(count, Current {}), columns: List.filled(count, Column {}) }
}

// Brings any water in a cell part of the way to a velocity, which is in cells for each step.
pub fn Waves.drag_along(edit self, cells: [Cell], at: Size, velocity: Vec2, grip: F32) {
  if cells[at].water == 0 { return }
  edit current = @currents[at]
  current.velocity = current.velocity.mix(velocity / F32(ticks_per_step), grip)
}

// `tilt` points downhill, and is 1 long at the steepest.
pub fn Waves.step(edit self, cells: [Cell], floor: [F32], tilt: Vec2) {
  for at, cell in cells {
    level = floor[at] + measures.depth_of(cell.water)
    @columns[at] = Column { floor: floor[at], level, next_level: level }
    @currents[at].crossed = Vec2.zero()
  }

  for _ in 0..ticks_per_step { @tick(tilt * push_at_full_tilt) }
}

fn Waves.tick(edit self, push: Vec2) {
  width = @layout.width
  for y in 0..@layout.height - 1 {
    for at in y * width..(y + 1) * width - 1 {
      edit current = @currents[at]
      (speed_x, crossed_x) = cross(edit @columns, at, at + 1, current.velocity.x + push.x)
      (speed_y, crossed_y) = cross(edit @columns, at, at + width, current.velocity.y + push.y)
      current.velocity = Vec2 { x: speed_x, y: speed_y }
      current.crossed += Vec2 { x: crossed_x, y: crossed_y }
    }
  }

  for edit column in @columns { column.level = column.next_level }
}

// Moves water from a to b for one tick, and returns its new speed and the depth that crossed.
inline fn cross(edit columns: [Column], a: Size, b: Size, old_speed: F32) -> (F32, F32) {
  (here, there) = (columns[a], columns[b])
  wanted = old_speed + (here.level - there.level) * gravity

  // Only the water that's above both floors can cross.
  level = if wanted > 0 { here.level } else { there.level }
  depth = min(level - max(here.floor, there.floor), deepest_flow)
  if depth <= 0 { return (0, 0) }

  speed = clamp(wanted * (1 - drag - floor_drag / (depth + 0.02)), -top_speed, top_speed)
  columns[a].next_level -= speed * depth
  columns[b].next_level += speed * depth
  (speed, speed * depth)
}
