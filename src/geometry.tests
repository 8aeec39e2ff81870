expect length([at(0.0, 0.0), at(3.0, 4.0), at(3.0, 6.0)]) == 7.0
expect distance_to_step(at(7.0, 4.0), at(0.0, 0.0), at(4.0, 0.0)) == 5.0
expect simplified([at(0.0, 0.0), at(1.0, 0.01), at(2.0, 0.0)], 0.02).size == 2

test "a simplified curve keeps its ends, and stays near every point" (steps: List<(i8, i8)>) {
  curve = [at(0.0, 0.0), at(1.0, 1.0)] + steps.map(((x, y)) => at(F64(x), F64(y)))
  kept = simplified(curve, 20.0)
  expect kept.first() == curve.first() and kept.last() == curve.last()
  for point in curve {
    expect any i in 1..kept.size { distance_to_step(point, kept[i - 1], kept[i]) <= 20.0 }
  }
}

test "resampling spaces the points evenly around a corner" {
  expect resampled([at(0.0, 0.0), at(3.0, 0.0), at(3.0, 3.0)], 2.0)
    == [at(0.0, 0.0), at(2.0, 0.0), at(3.0, 1.0), at(3.0, 3.0)]
}
