// Puts a whole drawing together.
import random
import ./alphabet { Wording }
import ./sign { Sign }
import ./contour { contours }
import ./course { Course, Lobe, Round, Swell }
import ./currents { Water }
import ./geometry { Vec, simplified, whole }
import ./plot { Plot, Point, Stroke }

// No stroke strays further than this from the curve that it stands for.
const tolerance = 0.02

// A shorter stroke would only leave a blot.
const shortest_stroke = 0.5

fn point(spot: Vec) -> Point {
  scaled = spot * F64(plot.units_per_mm) + 0.5
  Point { x: whole(scaled.x), y: whole(scaled.y) }
}

fn stroke(curve: [Vec]) -> Stroke { simplified(curve, tolerance).map(point) }

pub fn draw(seed: Int) -> Plot {
  var rng = random.new(seed), lobes = List<Lobe>(), top = 40.0
  for round in Round.all {
    lobes.push(Lobe { round, top, bottom: top + 2.0 * round.radius + 2.0 })
    top += 2.0 * round.radius + 2.0
  }

  river = Course.of(lobes, Swell.choose(edit rng))
  opening = Sign {
    ink: :black,
    lines: [Wording.of("FRESH FISH").words],
    cap_height: 12.0,
    left: 45.0,
    right: 185.0,
    middle_y: 61.0,
  }

  reliefs = [opening.relief(river.swell)]
  surface = Water.of(river, edit rng).surface(spot => reliefs.sum(relief => relief.height(spot)))
  var black = List<Stroke>(), brown = List<Stroke>()
  for line in contours(surface) {
    if geometry.length(line.curve) < shortest_stroke { continue }

    // Level 0 is the boundary itself, which is left as bare paper.
    if line.level > 0 { black.push(stroke(line.curve)) }
    if line.level < 0 { brown.push(stroke(line.curve)) }
  }

  Plot.of(black, brown) else panic("the inks come too close")
}
