// Puts a whole drawing together.
import random { Rng }
import ./bragging { Quarrel }
import ./contour { contours }
import ./course { Swell }
import ./currents { Water }
import ./geometry { Vec, simplified, whole }
import ./last_mark
import ./layout { Layout }
import ./plot { Plot, Point, Stroke }
import ./relief { Relief }
import ./small_print { small_print }

// No stroke strays further than this from the curve that it stands for.
const tolerance = 0.02

// A shorter stroke would only leave a blot.
const shortest_stroke = 0.5

fn point(spot: Vec) -> Point {
  scaled = spot * F64(plot.units_per_mm) + 0.5
  Point { x: whole(scaled.x), y: whole(scaled.y) }
}

fn stroke(curve: [Vec]) -> Stroke { simplified(curve, tolerance).map(point) }

pub fn draw(quarrel: Quarrel, edit rng: Rng) -> Plot {
  laid_out = Layout.of(quarrel, Swell.choose(edit rng))
  river = laid_out.course
  signs = laid_out.names + laid_out.boasts
  lettering = signs.map(shown => shown.relief(river.swell))
  ornaments = signs.map(shown => shown.ornament(river.swell))
  mark = Relief { paint: last_mark.paint(), terraces: 3, swell: river.swell }
  prints = small_print(quarrel, river, edit rng)

  var water = Water.of(river, prints, edit rng)
  water.make_way(spot => lettering.any(letters => letters.covers(spot)))
  surface = water.surface(spot => {
    lettering.sum(letters => letters.height(spot))
      + ornaments.sum(ornament => ornament.height(spot))
      + min(mark.height(spot), water.headroom(spot))
  })

  var black = List<Stroke>(), brown = List<Stroke>()
  for line in contours(surface) {
    if geometry.length(line.curve) < shortest_stroke { continue }

    // Level 0 is the boundary itself, which is left as bare paper.
    if line.level > 0 { black.push(stroke(line.curve)) }
    if line.level < 0 { brown.push(stroke(line.curve)) }
  }

  for print in prints {
    edit layer = if print.ink == :black { black } else { brown }
    layer += print.strokes.map(curve => stroke(curve))
  }

  Plot.of(black, brown) else panic("the inks come too close")
}
