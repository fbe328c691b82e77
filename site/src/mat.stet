// The fiber that has settled in one cell, and the way that it lies.
import ./fiber { Dye, Fiber, Share, whole }

// A strand has no head or tail, so its direction is kept as the cosine and sine of twice its angle.
// Opposite directions then add up, and crossed ones cancel.
pub data Grain { x: Int = 0, y: Int = 0 }

// `grain` is the sum of the directions of every unit of the fiber.
pub data Mat { fiber: Fiber = Fiber {}, grain: Grain = Grain {} }

// `lean` is the direction of one unit of the new fiber, in parts of `whole`.
pub fn Mat.add(edit self, fiber: Fiber, lean: Grain) {
  claim @fiber == (old @fiber).plus(fiber)

  // Moving water marks the mat only through the fiber that it leaves.
  claim if fiber == Fiber {} { self == old self }

  @fiber = @fiber.plus(fiber)
  @grain.x += lean.x * fiber.total() / whole
  @grain.y += lean.y * fiber.total() / whole
}

pub fn Mat.remove(edit self, share: Share) -> Fiber {
  claim every dye: Dye { @fiber.of(dye) + result.of(dye) == (old @fiber).of(dye) }
  claim every dye: Dye { result.of(dye) == (old @fiber).of(dye) * share / whole }

  // Fiber that has gone leaves no grain behind.
  claim if old @fiber != Fiber {} and @fiber == Fiber {} { @grain == Grain {} }

  @grain.x -= @grain.x * share / whole
  @grain.y -= @grain.y * share / whole
  @fiber.remove(@fiber.scaled(share))
}
