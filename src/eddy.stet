// Where a lobe ends, the boundary rolls up into a double spiral. The boundary winds in along one
// strand and out along the other, so that each river has an arm that reaches the middle.
import math { pi }
import ./geometry { Curve, Vec, heading, mix, whole }

// Angles along a strand are counted from the middle outward. The outer strand ends at `mouth`, as
// seen from the centre, and both wind inward clockwise.
pub data Eddy { centre: Vec, radius: F64, arm_width: F64, mouth: F64 }

// This opens out the first turn, so that the arms end in round bulbs instead of points.
const bulb = 1.1

// How much sooner than the outer strand the inner one leaves the spiral.
const early_exit = 1.35

fn Eddy.radius_at(self, angle: F64) -> F64 {
  @arm_width / pi * (angle * (angle + 2.0 * bulb)).sqrt()
}

fn Eddy.last_angle(self) -> F64 { (@radius * pi / @arm_width).hypot(bulb) - bulb }

fn Eddy.spot(self, angle: F64, radius: F64, turn: F64) -> Vec {
  @centre + heading(@mouth + turn + @last_angle() - angle) * radius
}

fn Eddy.strand(self, turn: F64, last: F64) -> Curve {
  steps = whole(last * 30.0)
  List.filled_by(steps + 1, i => {
    angle = last * (F64(i) / F64(steps)).powi(2)  // The middle needs the finest steps.
    @spot(angle, @radius_at(angle), turn)
  })
}

// From the mouth, through the middle, and out again.
pub fn Eddy.boundary(self) -> Curve {
  @strand(0.0, @last_angle()).reversed() + @strand(pi, @last_angle() - early_exit)[1..]
}

// The outer arm is that of the river that comes in at the mouth.
pub type Side = outer | inner

// The stretch of an arm that can hold letters. It lies just inside a strand, and winds in from the
// angle `start`.
pub data Coil { eddy: Eddy, turn: F64, start: F64 }

pub fn Eddy.coil(self, side: Side) -> Coil {
  match side {
    :outer => Coil { eddy: self, turn: 0.0, start: @last_angle() + 0.15 }
    :inner => Coil { eddy: self, turn: pi, start: @last_angle() - early_exit }
  }
}

// The line along a coil's middle, as far in as letters can turn.
pub fn Coil.middle(self) -> Curve {
  last = 1.2 * pi
  width = @eddy.arm_width
  List.filled_by(301, i => {
    angle = mix(@start, last, F64(i) / 300.0)
    radius = @eddy.radius_at(angle) - width / 2.0 - 0.12 * width * (pi / angle).powi(3)
    @eddy.spot(angle, radius, @turn)
  })
}

test "the boundary comes in at the mouth, and stays within the radius" {
  eddy = Eddy { centre: geometry.at(50.0, 50.0), radius: 20.0, arm_width: 6.0, mouth: -pi / 2.0 }
  curve = eddy.boundary()
  expect (curve[0] - geometry.at(50.0, 30.0)).length() < 1e-9
  expect curve.has(eddy.centre) and curve.all(spot => (spot - eddy.centre).length() < 20.001)
}
