// Where a lobe ends, the boundary rolls up into a double spiral. The boundary winds in along one
// strand and out along the other, so that each river has an arm that reaches the middle.
import math { pi }
import ./geometry { Curve, Vec, heading, mix, whole }

// Angles along a strand are counted from the middle outward. The outer strand ends at `mouth`, as
// seen from the centre, and both wind inward clockwise.
pub data Eddy { centre: Vec, radius: F64, arm_width: F64, mouth: F64 }

// This opens out the first turn, so that the arms end in round bulbs instead of points.
const bulb = 1.1

// How much sooner than the outer strand the inner one leaves the spiral.
const early_exit = 1.35

fn Eddy.radius_at(self, angle: F64) -> F64 {
  @arm_width / pi * (angle * (angle + 2.0 * bulb)).sqrt()
}

fn Eddy.last_angle(self) -> F64 { (@radius * pi / @arm_width).hypot(bulb) - bulb }

fn Eddy.spot(self, angle: F64, radius: F64, turn: F64) -> Vec {
  @centre + heading(@mouth + turn + @last_angle() - angle) * radius
}

fn Eddy.strand(self, turn: F64, last: F64) -> Curve {
  steps = whole(last * 30.0)
  List.filled_by(steps + 1, i => {
    angle = last * (F64(i) / F64(steps)).powi(2)  // The middle needs the finest steps.
    @spot(angle, @radius_at(angle), turn)
  })
}

// From the mouth, through the middle, and out again.
pub fn Eddy.boundary(self) -> Curve {
  @strand(0.0, @last_angle()).reversed() + @strand(pi, @last_angle() - early_exit)[1..]
}

// The line along the middle of the arm that lies just inside a strand, as far in as letters can
// turn.
fn Eddy.arm(self, turn: F64, first: F64) -> Curve {
  last = 1.2 * pi
  List.filled_by(301, i => {
    angle = mix(first, last, F64(i) / 300.0)
    @spot(
      angle,
      @radius_at(angle) - @arm_width / 2.0 - 0.12 * @arm_width * (pi / angle).powi(3),
      turn,
    )
  })
}

// The arm of the river that comes in at the mouth. Either arm can start sooner, by the angle
// `lead`.
pub fn Eddy.outer_arm(self, lead: F64 = 0.0) -> Curve { @arm(0.0, @last_angle() + 0.15 + lead) }

pub fn Eddy.inner_arm(self, lead: F64 = 0.0) -> Curve {
  @arm(pi, @last_angle() - early_exit + lead)
}

test "the boundary comes in at the mouth, and stays within the radius" {
  eddy = Eddy { centre: geometry.at(50.0, 50.0), radius: 20.0, arm_width: 6.0, mouth: -pi / 2.0 }
  curve = eddy.boundary()
  expect (curve[0] - geometry.at(50.0, 30.0)).length() < 1e-9
  expect curve.has(eddy.centre) and curve.all(spot => (spot - eddy.centre).length() < 20.001)
}
