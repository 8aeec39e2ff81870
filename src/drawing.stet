// Puts a whole drawing together.
import parallel
import random { Rng }
import ./contour { contours }
import ./course { push }
import ./currents { Water, far_shore }
import ./geometry { Vec, length, simplified, whole }
import ./last_mark
import ./pen_order { ordered }
import ./plan { Plan }
import ./plot { Ink, Plot, Point, Stroke }
import ./pool { Pool }
import ./relief { Relief }

// No stroke strays further than this from the curve that it stands for.
const tolerance = 0.02

// A shorter stroke would only leave a blot.
const shortest_stroke = 0.5

fn point(spot: Vec) -> Point {
  scaled = spot * F64(plot.units_per_mm) + 0.5
  Point { x: whole(scaled.x), y: whole(scaled.y) }
}

fn stroke(curve: [Vec]) -> Stroke { simplified(curve, tolerance).map(point) }

pub fn draw(planned: Plan, edit rng: Rng) -> Plot {
  claim succeeds  // So --words, which stops at the plan, refuses just what drawing does.

  river = planned.layout.course
  signs = planned.layout.names + planned.layout.boasts
  lettering = signs.map(shown => shown.relief(river.swell))
  ornaments = signs.map(shown => shown.ornament(river.swell))
  mark = Relief { paint: last_mark.paint(), shadow_length: 2.0, swell: river.swell }
  prints = planned.prints
  pools = parallel.filled_by(signs.size, i => {
    lettering[i].holes().map(rim => Pool { rim, wall: signs[i].thinnest_stroke() })
  })

  var water = Water.of(river, prints, edit rng)
  water.make_way(spot => lettering.any(letters => letters.covers(spot)))
  surface = water.surface(pools.flat_map(in_sign => in_sign), spot => {
    lettering.sum(letters => letters.height(spot))
      + ornaments.sum(ornament => ornament.height(spot))
      + min(mark.height(spot), water.headroom(spot))
  })

  lines = contours(surface).filter(line => length(line.curve) >= shortest_stroke)
  layers = Ink.all.map(ink => {
    // Level 0 is the boundary itself, which is left as bare paper.
    curves = lines.filter(line => F64(line.level) * push(ink) > 0.0).map(line => line.curve)
      + prints.filter(print => print.arm.ink() == ink).flat_map(print => print.strokes)
      + far_shore(river, ink)
    address = planned.addresses.filter(shown => shown.ink == ink).flat_map(shown => shown.strokes)

    // The address is ordered apart, or it could change the order and direction of other strokes.
    ordered(curves.map(curve => stroke(curve))) + ordered(address.map(curve => stroke(curve)))
  })

  Plot.of(layers[0], layers[1]) else panic("the inks come too close")
}
