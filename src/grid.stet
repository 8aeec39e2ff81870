// A number at every spot of a rectangle, kept at the corners of square cells.
import parallel
import ./geometry { Curve, Vec, at, distance_to_step, mix, whole }

pub data Frame { origin: Vec, cell: F64, columns: Size, rows: Size }
  where columns >= 2 and rows >= 2

// The least frame that starts at `low` and reaches `high`.
pub fn Frame.covering(low: Vec, high: Vec, cell: F64) -> Frame {
  span = (high - low) / cell
  Frame { origin: low, cell, columns: whole(span.x.ceil()) + 1, rows: whole(span.y.ceil()) + 1 }
}

pub fn Frame.spot(self, column: Int, row: Int) -> Vec {
  @origin + at(F64(column), F64(row)) * @cell
}

pub data Grid { frame: Frame, values: List<F32> }

pub fn Grid.of(frame: Frame, value_at: pure fn(Vec) -> F64) -> Grid {
  values = parallel.filled_by(
    frame.columns * frame.rows,
    i => F32(value_at(frame.spot(i % frame.columns, i / frame.columns))),
  )
  Grid { frame, values }
}

pub fn Grid.corner(self, column: Int, row: Int) -> F64 { @values[row * @frame.columns + column] }

// Blends the four corners around a spot. Beyond the frame, the values at its edge go on.
pub fn Grid.sample(self, spot: Vec) -> F64 {
  place = (spot - @frame.origin) / @frame.cell
  column = place.x.to_int_clamped(0, @frame.columns - 2)
  row = place.y.to_int_clamped(0, @frame.rows - 2)
  across = (place.x - F64(column)).clamp(0.0, 1.0)
  down = (place.y - F64(row)).clamp(0.0, 1.0)
  mix(
    mix(@corner(column, row), @corner(column + 1, row), across),
    mix(@corner(column, row + 1), @corner(column + 1, row + 1), across),
    down,
  )
}

// Replaces each value between the spots `low` and `high`, given its spot and what it was.
pub fn Grid.rework(edit self, low: Vec, high: Vec, change: fn(Vec, F64) -> F64) {
  frame = @frame
  first = (low - frame.origin) / frame.cell
  last = (high - frame.origin) / frame.cell
  for row in max(whole(first.y.ceil()), 0)..min(whole(last.y) + 1, frame.rows) {
    for column in max(whole(first.x.ceil()), 0)..min(whole(last.x) + 1, frame.columns) {
      edit value = @values[row * frame.columns + column]
      value = F32(change(frame.spot(column, row), value))
    }
  }
}

// The distance to the nearest of some curves, up to `reach`.
pub fn Grid.distances(frame: Frame, curves: [Curve], reach: F64) -> Grid {
  var grid = Grid.of(frame, _ => reach)
  for curve in curves {
    for i in 1..curve.size {
      (from, to) = (curve[i - 1], curve[i])
      grid.rework(
        from.min(to) - at(reach, reach),
        from.max(to) + at(reach, reach),
        (spot, least) => min(least, distance_to_step(spot, from, to)),
      )
    }
  }

  grid
}

// The same for one curve, but negative past an odd number of crossings from the left. That's inside
// a loop, or to the right of a curve that runs from the top of the frame to its bottom.
pub fn Grid.signed_distances(frame: Frame, curve: Curve, reach: F64) -> Grid {
  var grid = Grid.distances(frame, [curve], reach)
  (top, bottom) = (frame.origin.y, frame.spot(0, frame.rows - 1).y)
  for row in 0..frame.rows {
    y = frame.spot(0, row).y.clamp(top + 1e-6, bottom - 1e-6)
    for i in 1..curve.size {
      (from, to) = (curve[i - 1], curve[i])
      if (from.y <= y) == (to.y <= y) { continue }
      x = mix(from.x, to.x, (y - from.y) / (to.y - from.y))
      for column in whole((x - frame.origin.x) / frame.cell) + 1..frame.columns {
        grid.values[row * frame.columns + column] *= -1.0
      }
    }
  }

  grid
}

// Each value becomes the mean of those within `reach` steps of it, across or else down the grid.
// Values beyond the frame count as 0.
fn Grid.smeared(self, reach: Size, is_down: Bool) -> Grid {
  (columns, rows) = (@frame.columns, @frame.rows)
  values = parallel.filled_by(@values.size, i => {
    (place, count, stride) = if is_down {
      (i / columns, rows, columns)
    } else {
      (i % columns, columns, 1)
    }

    var total: F32 = 0.0
    for step in max(-reach, -place)..=min(reach, count - 1 - place) {
      total += @values[i + step * stride]
    }

    total / F32(2 * reach + 1)
  })

  Grid { frame: @frame, values }
}

// Spreads each value smoothly, out to `radius` millimetres.
pub fn Grid.blurred(self, radius: F64) -> Grid {
  reach = whole(radius / 2.0 / @frame.cell + 0.5)
  @smeared(reach, false).smeared(reach, true).smeared(reach, false).smeared(reach, true)
}

fn ramp() -> Grid {
  Grid.of(Frame.covering(at(1.0, 1.0), at(5.0, 3.0), 0.5), p => p.x + 2.0 * p.y)
}

expect ramp().sample(at(2.25, 1.125)) == 4.5
expect ramp().sample(at(90.0, -4.0)) == 7.0

test "reworking changes the values in a box, which may hang over the edge" {
  var grid = ramp()
  grid.rework(at(-9.0, 1.2), at(2.0, 9.0), (_, _) => 0.0)
  expect grid.values.count(value => value == 0.0) == 3 * 4
}

test "a signed distance is negative inside a loop, and stops at its reach" {
  square: Curve = [at(3.0, 3.0), at(7.0, 3.0), at(7.0, 7.0), at(3.0, 7.0), at(3.0, 3.0)]
  grid = Grid.signed_distances(Frame.covering(at(1.0, 1.0), at(9.0, 9.0), 0.5), square, 1.5)
  expect [1.0, 2.5, 4.0, 5.0, 8.0].map(x => grid.sample(at(x, 5.0))) == [1.5, 0.5, -1.0, -1.5, 1.0]
}

test "blurring spreads a value out to the radius, and loses none of it" {
  spike =
    Grid.of(Frame.covering(at(-6.0, -6.0), at(6.0, 6.0), 1.0), p => F64(Int(p.length() == 0.0)))
  soft = spike.blurred(4.0)
  expect F64(soft.values.sum()).is_near(1.0, 1e-5)
  expect soft.sample(at(4.0, -4.0)) > 0.0 and soft.sample(at(5.0, 0.0)) == 0.0
}
