fn spots(dabs: [Dab]) -> List<Vec> { dabs.flat_map(dab => [dab.from, dab.to]) }

test "a swash fills its box, and stays in it" {
  height = each(3.6, 8.0, 15.0)
  offsets = spots(swash(at(5.0, 7.0), 70.0, height, each(-1.0, 1.0)))
    .map(spot => (spot - at(5.0, 7.0)).abs())
  expect offsets.all(offset => offset.x <= 35.5 and offset.y <= 0.51 * height)
  expect offsets.any(offset => offset.x > 34.0) and offsets.any(offset => offset.y > 0.49 * height)
}

test "a spray keeps to its own side of the word, and to the height of the line" {
  way = each(-1.0, 1.0)
  width = each(15.0, 30.0)
  for spot in spots(spray(at(0.0, 0.0), width, 20.0, way)) {
    expect 0.0 <= spot.x * way <= width and spot.y.abs() <= 11.0
  }
}
