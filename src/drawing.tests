import /test/order { Order }
import /test/samples { oxford_order }
import ./geometry { at, resampled }

fn runs_the_whole_way(line: Stroke) -> Bool { (line[0].y - line[line.size - 1].y).abs() == 40_000 }

test "every current line of both rivers runs unbroken from the source to the mouth" {
  set_time_limit(300s)
  drawn = Order { seed: 1 }.drawing()

  // Each ink also draws three lines along its rival's bank.
  expect drawn.black.count(runs_the_whole_way) == currents.line_count + 3
  expect drawn.brown.count(runs_the_whole_way) == currents.line_count + 3
}

test "no current slashes the second O of OXFORD, or stops short to miss it" {
  set_time_limit(300s)
  drawn = oxford_order.drawing()

  // The hole is about 2 mm wide, and a letter this small has no shadow.
  centre = at(82.9, 26.3)
  slashes = drawn.black.count(line => {
    curve = line.map(stop => at(F64(stop.x), F64(stop.y)) / F64(plot.units_per_mm))
    resampled(curve, 0.2).any(spot => (spot - centre).length() < 0.7)
  })

  expect slashes == 0
  expect drawn.black.count(runs_the_whole_way) == currents.line_count + 3
  expect drawn.brown.count(runs_the_whole_way) == currents.line_count + 3
}
