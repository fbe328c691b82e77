test "every figure lies well inside the deckle" {
  for watermark in Watermark.all {
    wires = watermark.wires()
    expect wires.is_empty() == (watermark is :bare)
    expect wires.all(wire => full.inset(wire.from) > 12 and full.inset(wire.to) > 12)
  }
}
