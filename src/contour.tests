import random
import ./geometry { at, length }
import ./grid { Frame }

fn square(cell: F64) -> Frame { Frame.covering(at(-4.0, -4.0), at(4.0, 4.0), cell) }

test "a slope has one straight line for each level, even where a cell holds several" {
  found = contours(Grid.of(square(2.0), spot => spot.x * 2.0 + 0.5))
  expect found.map(line => line.level).sorted() == List.filled_by(16, i => i - 7)
  expect found.all(line => length(line.curve).is_near(8.0, 1e-9))
}

test "a hill has closed rings" {
  found = contours(Grid.of(square(0.1), spot => max(3.5 - spot.length(), 0.5)))
  expect found.size == 3
  for ring in found {
    expect ring.curve.first() == ring.curve.last()
    expect ring.curve.all(spot => spot.length().is_near(3.5 - F64(ring.level), 0.01))
  }
}

test "on rough ground, every line is a loop or runs from edge to edge" (seed: u16) {
  var rng = random.new(seed)
  frame = square(1.0)

  // Half of these values lie exactly on a level.
  grid = Grid { frame, values: List.filled_by(81, _ => F32(rng.below(8)) / 2.0) }
  for line in contours(grid) {
    ends = [line.curve[0], line.curve[line.curve.size - 1]]
    expect ends[0] == ends[1] or ends.all(end => end.max_abs_component() == 4.0)
    expect line.curve.all(spot => grid.sample(spot).is_near(F64(line.level), 1e-9))
  }
}
