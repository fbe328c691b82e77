// Fiber, counted in whole units of each of four colors.

pub type Dye = cotton | indigo | madder | weld

pub data Fiber { cotton: Size = 0, indigo: Size = 0, madder: Size = 0, weld: Size = 0 }

pub fn Fiber.of(self, dye: Dye) -> Size {
  match dye {
    :cotton => @cotton
    :indigo => @indigo
    :madder => @madder
    :weld => @weld
  }
}

// Claims count with this, so that they share no slip with `total`.
pub spec fn Fiber.units(self) -> Int { @of(:cotton) + @of(:indigo) + @of(:madder) + @of(:weld) }

pub fn Fiber.total(self) -> Size {
  claim result == @units()

  @cotton + @indigo + @madder + @weld
}

pub fn Fiber.plus(self, other: Fiber) -> Fiber {
  claim every dye: Dye { result.of(dye) == @of(dye) + other.of(dye) }

  Fiber {
    cotton: @cotton + other.cotton,
    indigo: @indigo + other.indigo,
    madder: @madder + other.madder,
    weld: @weld + other.weld,
  }
}

// Takes out as much of each color as is wanted, or all that there is, and returns it.
pub fn Fiber.remove(edit self, wanted: Fiber) -> Fiber {
  claim every dye: Dye { result.of(dye) == min(wanted.of(dye), (old self).of(dye)) }
  claim every dye: Dye { @of(dye) + result.of(dye) == (old self).of(dye) }

  removed = Fiber {
    cotton: min(@cotton, wanted.cotton),
    indigo: min(@indigo, wanted.indigo),
    madder: min(@madder, wanted.madder),
    weld: min(@weld, wanted.weld),
  }

  @cotton -= removed.cotton
  @indigo -= removed.indigo
  @madder -= removed.madder
  @weld -= removed.weld
  removed
}

// A fraction, counted in parts of `whole`.
pub const whole = 65_536
pub type Share = Int where 0 <= it <= whole

// Each color times `parts` over `whole`, rounded down.
pub fn Fiber.scaled(self, parts: Size) -> Fiber {
  Fiber {
    cotton: @cotton * parts / whole,
    indigo: @indigo * parts / whole,
    madder: @madder * parts / whole,
    weld: @weld * parts / whole,
  }
}
