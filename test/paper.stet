// Plots strokes on imaginary paper.
import /src/geometry { Curve, Vec, at, distance_to_step }
import /src/grid { Frame, Grid }
import /src/plot { Ink }

// The distance to the nearest stroke is only kept this far out, in millimetres.
const reach = 0.3

pub type Paper { distances: Grid }

// The piece of paper between the spots `low` and `high`.
pub fn Paper.scrap(low: Vec, high: Vec, strokes: [Curve]) -> Paper {
  var distances = Grid.of(Frame.covering(low, high, 0.0625), _ => reach)
  for stroke in strokes {
    for i in 1..stroke.size {
      (from, to) = (stroke[i - 1], stroke[i])
      distances.rework(from.min(to) - reach, from.max(to) + reach, (spot, least) => {
        min(least, distance_to_step(spot, from, to))
      })
    }
  }

  Paper { distances }
}

// A whole sheet, with one layer of an SVG file on it.
pub fn Paper.of(svg: Str, ink: Ink) -> Paper {
  layer = svg.cut_text("<g id=\"{ink}\"").1 else panic("a layer is missing")
  var strokes = List<Curve>()
  for line in layer.cut_text("</g>").0.lines() {
    steps = line.strip_prefix(`<path d="M`) else continue
    numbers = steps.trim_suffix(`"/>`)
      .replace("l", " ")
      .words()
      .map(word => (word.to_float() else panic("a path is misspelled")) / 100.0)
    var pen = at(0.0, 0.0), stroke = List<Vec>()
    for step in numbers.chunks(2) {
      pen += at(step[0], step[1])
      stroke.push(pen)
    }

    strokes.push(stroke)
  }

  Paper.scrap(at(0.0, 0.0), at(297.0, 420.0), strokes)
}

// How far a spot is from the middle of the nearest stroke.
pub fn Paper.distance(self, spot: Vec) -> F64 { @distances.sample(spot) }
