// The exclamation mark that both rivers want. The boundary runs right through it, so each holds
// half: their fingers lock in its stem, and they chase each other around its dot.
import math { pi }
import ./brush { Dab }
import ./geometry { Curve, Vec, at, ease, heading, mix }
import ./grid { Frame, Grid }
import ./plot

const middle = F64(plot.sheet_width) / F64(plot.units_per_mm) / 2.0

const head_y = 347.0
const head_radius = 12.5
const foot_y = 376.5
const foot_radius = 4.6
const dot_y = 395.5
const dot_radius = 10.0

pub const top = head_y - head_radius
const centre = at(middle, 370.0)

fn fingers() -> Curve {
  List.filled_by(401, i => {
    share = F64(i) / 400.0
    angle = 6.0 * pi * share

    // The fingers are rounded by dwelling at their tips, and get smaller as the stem narrows.
    along = share - 0.6 * (2.0 * angle).sin() / (6.0 * pi)
    y = mix(top + 0.5, foot_y + foot_radius, along * (1.25 - 0.25 * along))
    radius = mix(head_radius, foot_radius, ((y - head_y) / (foot_y - head_y)).clamp(0.0, 1.0))
    at(middle - 0.58 * radius * angle.sin() * ease(0.0, 0.16, share) * ease(1.0, 0.88, share), y)
  })
}

fn chase() -> Curve {
  reach = dot_radius + 1.5
  List.filled_by(401, i => {
    offset = reach * (F64(i) / 200.0 - 1.0)
    twist = 4.6 * ease(1.0, -0.12, offset.abs() / reach)
    at(middle, dot_y) + heading(pi / 2.0 + twist) * offset
  })
}

// The boundary, from the top of the mark to below its dot.
pub fn boundary() -> Curve { fingers() + chase() }

// How far inside the mark a spot is.
pub fn depth(spot: Vec) -> F64 {
  stem = Dab {
    from: at(middle, head_y),
    to: at(middle, foot_y),
    from_radius: head_radius,
    to_radius: foot_radius,
  }

  max(stem.depth(spot), dot_radius - (spot - at(middle, dot_y)).length())
}

pub fn paint() -> Grid {
  Grid.of(Frame.covering(centre - at(22.0, 42.0), centre + at(22.0, 42.0), 0.125), depth)
}

test "the boundary halves the mark" {
  curve = boundary()
  var black = 0, brown = 0
  for row in 0..300 {
    y = top + 0.25 * F64(row) + 0.01
    crossings = List
      .filled_by(curve.size - 1, i => i)
      .filter(i => (curve[i].y < y) != (curve[i + 1].y < y))
      .map(i => curve[i].x)
    for column in -60..60 {
      x = middle + 0.25 * F64(column) + 0.125
      if depth(at(x, y)) <= 0.0 { continue }
      if crossings.count(crossing => crossing < x) % 2 == 0 { black += 1 } else { brown += 1 }
    }
  }

  expect black > 5000 and (black - brown).abs() * 20 < black + brown
}
