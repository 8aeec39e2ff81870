// Raises paint out of the water. Each letter becomes a steep ridge in the stream function, so the
// currents that meet it swerve along it, and bunch until they look solid.
import ./brush
import ./course { Swell }
import ./geometry { Vec, at }
import ./grid { Grid }

// The spacing of the lines inside a letter, which leaves a hair of paper between them.
const fill_spacing = 0.29

// A drop shadow is a flight of terraces down and to the left, where sign painters put it. The
// currents step down them in echoes of the letter's edge. This is how far each echo is shifted.
const terrace = 0.75

// The paint's depths must be negative all around the edge of its frame.
pub data Relief { paint: Grid, terraces: Int, swell: Swell }

// Where a spot of the sheet was before the swell moved it, or none if it's far from the paint. Each
// column of the paint rides the swell as one, so letters stay upright and keep their height.
fn Relief.at_rest(self, spot: Vec) -> Vec? {
  frame = @paint.frame
  centre = frame.origin.mix(frame.spot(frame.columns - 1, frame.rows - 1), 0.5)
  past = (spot - centre).abs() - (centre - frame.origin)
  if past.x > 0.0 or past.y > @swell.height { return none }
  spot - at(0.0, @swell.drop(at(spot.x, centre.y)))
}

pub fn Relief.covers(self, spot: Vec) -> Bool {
  @at_rest(spot) is some(rest) and @paint.sample(rest + at(0.5, -0.5)) > -0.8
}

// A cliff that's one level high, so that exactly one line runs along every part of an edge.
fn cliff(depth: F64) -> F64 { (depth / 0.16).clamp(0.0, 1.0) }

fn Relief.shadow(self, rest: Vec) -> F64 {
  var height = 0.0, deepest = -brush.reach
  for step in 1..=4 * @terraces {
    deepest = max(deepest, @paint.sample(rest + at(1.0, -1.0) * (terrace * F64(step) / 4.0)))
    if step % 4 == 0 { height += cliff(deepest) }
  }

  height
}

// What this adds to the stream function.
pub fn Relief.height(self, spot: Vec) -> F64 {
  rest = @at_rest(spot) else return 0.0
  depth = @paint.sample(rest)
  cliff(depth) + max(depth - 0.1, 0.0) / fill_spacing + @shadow(rest)
}
