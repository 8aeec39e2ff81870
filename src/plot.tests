fn line(x1: X, y1: Y, x2: X, y2: Y) -> Stroke { [Point { x: x1, y: y1 }, Point { x: x2, y: y2 }] }

test "lines side by side need the clearance between them" {
  expect Plot.of([line(100, 100, 100, 900)], [line(155, 100, 155, 900)]) is not none
  expect Plot.of([line(100, 100, 100, 900)], [line(154, 100, 154, 900)]) is none
}

test "long slanting lines may run close, though their boxes overlap" {
  expect Plot.of([line(100, 100, 9000, 9000)], [line(220, 100, 9120, 9000)]) is not none
}

test "lines that cross far from their ends are refused" {
  expect Plot.of([line(100, 100, 9000, 9000)], [line(100, 9000, 9000, 100)]) is none
}

test "a dot on a rival's line is refused" {
  expect Plot.of([line(500, 500, 500, 500)], [line(100, 100, 900, 900)]) is none
}

test "one stray stroke is found among many" (stray: u8) {
  black = List.filled_by(256, i => line(100, 100 + 100 * i, 900, 100 + 100 * i))
  var brown = List.filled_by(256, i => line(1000, 100 + 100 * i, 1900, 100 + 100 * i))
  expect Plot.of(black, brown) is not none

  brown[Int(stray)][0].x = 950
  expect Plot.of(black, brown) is none
}
