// Keeps the currents out of the holes in letters. The water in each hole is made level, and a level
// pool has no contours. The slope that it had moves into the paint around it, so a current that was
// heading for the hole goes round it, unbroken, as one of the lines that fill the letter.
import ./geometry { Curve, at, ease, mix }
import ./grid { Frame, Grid }

// The water is level for this far into the paint, so that a current's ink stays out of the hole.
const overlap = 0.125

// `rim` is the loop around a hole, and `wall` is how far beyond it the water may be disturbed.
pub data Pool { rim: Curve, wall: F64 } where wall > overlap

fn Pool.distances(self, cell: F64) -> Grid {
  var low = @rim[0], high = @rim[0]
  for spot in @rim { (low, high) = (low.min(spot), high.max(spot)) }
  margin = at(@wall, @wall)
  Grid.signed_distances(Frame.covering(low - margin, high + margin, cell), @rim, @wall)
}

// About the height of the water around it, but halfway between two currents.
fn Pool.level(self, heights: Grid) -> F64 {
  (@rim.sum(spot => heights.sample(spot)) / F64(@rim.size)).floor() + 0.5
}

// Moves the water toward `level`, by a share that depends on its distance outside a pool.
fn pull(edit heights: Grid, distances: Grid, level: F64, share: fn(F64) -> F64) {
  frame = distances.frame
  heights.rework(frame.origin, frame.spot(frame.columns - 1, frame.rows - 1), (spot, height) => {
    mix(height, level, share(distances.sample(spot)))
  })
}

pub fn settle(edit heights: Grid, pools: [Pool]) {
  measured = pools.map(pool => (pool.distances(heights.frame.cell), pool.level(heights), pool.wall))
  for (distances, level, wall) in measured {
    pull(edit heights, distances, level, distance => ease(wall, overlap, distance))
  }

  // Where two holes are close, the slope around one has tilted the other.
  for (distances, level, _) in measured {
    pull(edit heights, distances, level, distance => if distance < overlap { 1.0 } else { 0.0 })
  }
}
