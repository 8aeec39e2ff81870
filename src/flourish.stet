// The scrolls with which a sign painter fills the room that the words leave.
import math { pi }
import ./brush { Dab }
import ./geometry { Curve, Vec, at, bend, heading, mix }

// Even the finest part of a scroll is wide enough to hold a line of the pen.
const finest = 0.2

// The outer half turn of a curl swells again, as it would under a brush.
const shaded_steps = 24

// Winds clockwise from `from`, in a spiral whose first half turn is about `size` across.
fn curl(from: Vec, angle: F64, size: F64) -> Curve {
  steps = 40
  turn = 2.15 * pi / F64(steps)
  var spot = from
  List.filled_by(steps, i => {
    radius = 0.61 * size * (-0.145 * turn * F64(i)).exp()
    spot += heading(angle + turn * (F64(i) + 0.5)) * (radius * turn)
    spot
  })
}

// A stroke that's `belly` thick at its start and thins along `stem`, and then curls up into a ball.
fn tendril(stem: Curve, belly: F64, size: F64) -> List<Dab> {
  end = stem[stem.size - 1]
  step = end - stem[stem.size - 2]
  curve = stem + curl(end, step.y.atan2(step.x), size)
  hairline = max(0.04 * size, finest)
  radii = List.filled_by(curve.size, i => {
    if i < stem.size {
      mix(hairline, belly, (pi / 2.0 * F64(i) / F64(stem.size)).cos().powi(2))
    } else if i < stem.size + shaded_steps {
      hairline * (1.0 + 1.1 * (pi * F64(i - stem.size) / F64(shaded_steps)).sin().powi(2))
    } else {
      hairline
    }
  })

  var dabs = List.filled_by(curve.size - 1, i => {
    Dab { from: curve[i], to: curve[i + 1], from_radius: radii[i], to_radius: radii[i + 1] }
  })

  tip = curve[curve.size - 1]
  dabs + [Dab { from: tip, to: tip, from_radius: 0.14 * size, to_radius: 0.14 * size }]
}

// The same dabs, scaled about the origin by 1 or -1 each way, and then moved to `origin`.
fn placed(dabs: [Dab], origin: Vec, flip: Vec) -> List<Dab> {
  dabs.map(dab => Dab { ..dab, from: origin + dab.from * flip, to: origin + dab.to * flip })
}

// A long S that swells in the middle and curls at both ends. `way` is -1 for its mirror image.
pub fn swash(centre: Vec, width: F64, height: F64, way: F64) -> List<Dab> {
  end = at(width / 2.0 - 0.55 * height, -height / 2.0)
  start = at(0.0, 0.0)
  stem = [start] + bend(start, at(0.3 * end.x, 0.55 * end.y), at(0.7 * end.x, end.y), end, 30)
  half = tendril(stem, min(0.19 * height, 0.02 * width), height)
  placed(half, centre, at(way, 1.0)) + placed(half, centre, at(-way, -1.0))
}

// A spray that points at a word from `width` away: a dart between two curls. `way` is 1 if it lies
// to the right of `origin`, and -1 if it lies to the left.
pub fn spray(origin: Vec, width: F64, height: F64, way: F64) -> List<Dab> {
  size = 0.36 * height
  start = at(0.0, 0.0)
  end = at(0.5 * width, 0.13 * height)
  stem = [start] + bend(start, at(0.4 * end.x, 0.0), at(0.6 * end.x, 0.6 * end.y), end, 16)
  branch = tendril(stem, max(0.03 * height, finest), size)
  bud = at(0.8 * width, 0.0)
  dart = [
    Dab { from: start, to: bud, from_radius: finest, to_radius: finest },
    Dab { from: at(0.6 * width, 0.0), to: bud, from_radius: finest, to_radius: 0.07 * height },
    Dab { from: bud, to: at(width, 0.0), from_radius: 0.07 * height, to_radius: finest },
  ]
  placed(branch + dart, origin, at(way, 1.0)) + placed(branch, origin, at(way, -1.0))
}
