// Raises paint out of the water. Each letter becomes a steep ridge in the stream function, so the
// currents that meet it swerve along it, and bunch until they look solid.
import ./brush
import ./contour { contours }
import ./course { Swell }
import ./geometry { Curve, Vec, at, signed_area, whole }
import ./grid { Grid }

// The spacing of the lines inside a letter, which leaves a hair of paper between them.
const fill_spacing = 0.29

// A drop shadow is a gentler slope down and to the left, where sign painters put it. The currents
// run along it in echoes of the letter's edge, this far apart.
const shadow_spacing = 0.65

// How far an outline's ink reaches beyond the paint, if the line runs along the foot of its cliff,
// halfway up it, or at the top. The first is half of the pen's width.
const ink_spreads = [0.125, 0.05, 0.0]

// The paint's depths must be negative all around the edge of its frame.
pub data Relief { paint: Grid, shadow_length: F64, swell: Swell }

fn Relief.centre(self) -> Vec {
  frame = @paint.frame
  frame.origin.mix(frame.spot(frame.columns - 1, frame.rows - 1), 0.5)
}

// Each column of the paint rides the swell as one, so letters stay upright and keep their height.
fn Relief.drop(self, x: F64) -> Vec { at(0.0, @swell.drop(at(x, @centre().y))) }

// Where a spot of the sheet was before the swell moved it, or none if it's far from the paint.
fn Relief.at_rest(self, spot: Vec) -> Vec? {
  centre = @centre()
  past = (spot - centre).abs() - (centre - @paint.frame.origin)
  if past.x > 0.0 or past.y > @swell.greatest_drop() { return none }
  spot - @drop(spot.x)
}

// Loops on the sheet around the paper that the paint encloses. Ink that spreads can close a crack
// between two serifs, and so make a hole, but ink that doesn't leaves even a sliver bare. So this
// traces the edge for each spread, and most holes get three nested loops.
pub fn Relief.holes(self) -> List<Curve> {
  edges = ink_spreads.flat_map(spread => {
    // With nothing above or below it, level 0 is the only one that's traced.
    values = @paint.values.map(depth => F32((depth + spread).clamp(-0.5, 0.5)))
    contours(Grid { frame: @paint.frame, values })
  })

  // An edge keeps the paint on its right, so it runs anticlockwise around a hole.
  edges
    .filter(edge => signed_area(edge.curve) < 0.0)
    .map(edge => edge.curve.map(spot => spot + @drop(spot.x)))
}

pub fn Relief.covers(self, spot: Vec) -> Bool {
  @at_rest(spot) is some(rest) and @paint.sample(rest + at(0.5, -0.5)) > -0.8
}

// A cliff that's one level high, so that exactly one line runs along every part of an edge.
fn cliff(depth: F64) -> F64 { (depth / 0.16).clamp(0.0, 1.0) }

fn Relief.shadow(self, rest: Vec) -> F64 {
  steps = whole(@shadow_length / 0.15)
  if steps == 0 { return 0.0 }

  // Looks toward the light. The sooner that it meets paint, the higher up the slope it is.
  var share = 0.0, deepest = -brush.reach
  for step in 1..=steps {
    deepest =
      max(deepest, @paint.sample(rest + at(1.0, -1.0) * (@shadow_length * F64(step) / F64(steps))))
    share += (deepest / 0.25).clamp(0.0, 1.0) / F64(steps)
  }

  // The cliff outlines the shadow. One that's too short for more lines has just that.
  cliff(deepest) + share * max(@shadow_length / shadow_spacing - 1.0, 0.0)
}

// What this adds to the stream function.
pub fn Relief.height(self, spot: Vec) -> F64 {
  rest = @at_rest(spot) else return 0.0
  depth = @paint.sample(rest)
  cliff(depth) + max(depth - 0.1, 0.0) / fill_spacing + @shadow(rest)
}
