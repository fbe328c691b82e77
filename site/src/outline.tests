// Each `#` is paper, and the answer has an `o` for each bare cell that's inside.
fn traced(rows: [Str]) -> List<Text> {
  layout = Layout { width: rows[0].size, height: rows.size }
  is_inside = inside(layout, rows.join("").bytes.map(cell => cell == '#'))
  List.filled_by(rows.size, y => {
    List
      .filled_by(layout.width, x => {
        if not is_inside[layout.index(x, y)] { "." } else if rows[y][x] == '#' { "#" } else { "o" }
      })
      .join("")
  })
}

test "a hole is inside, and a notch or the gap between two blobs isn't" {
  expect traced(["#####..#.", "#.#...#.#", "#####..#."]) == ["#####..#.", "#o#...#o#", "#####..#."]
  expect traced(["...", "...", "..."]) == ["...", "...", "..."]
}

type Scrap = List<Bool> where it.size == 42

// The model spreads the outside by one cell at a time, from a bare margin round the screen.
test "a cell is outside just when there's a way to it from the edge that crosses no paper" (
  is_paper: Scrap,
) {
  var outside = Set<(Int, Int)>()
  for _ in 0..42 {
    for at, has_paper in is_paper {
      (x, y) = (at % 7, at / 7)
      beside = [(x - 1, y), (x + 1, y), (x, y - 1), (x, y + 1)]
      is_open = beside.any(((a, b)) => not (0 <= a < 7 and 0 <= b < 6) or outside.has((a, b)))
      if is_open and not has_paper { _ = outside.add((x, y)) }
    }
  }

  found = inside(Layout { width: 7, height: 6 }, is_paper)
  expect found == List.filled_by(42, at => not outside.has((at % 7, at / 7)))
}

test "a picture keeps its fiber and grain, and a trace of fiber doesn't close a hole" {
  for (wall, middle) in [(F32(0.021), F32(1)), (F32(0.019), F32(0))] {
    picture = snapshot.of(
      9,
      at => (vec4(0, wall, 0, wall) * (if at == 4 { 0 } else { 0.5 }), vec4(0.5, -1, 0, 0)),
    )
    found = marked(Layout { width: 3, height: 3 }, picture)
    expect found[..6] == picture[..6] and found[32..40] == [0, 0, 0, 0, 0.5, -1, middle, 0]
  }
}
