// Plots one layer of an SVG file on imaginary paper.
import /src/geometry { Vec, at, distance_to_step }
import /src/grid { Frame, Grid }
import /src/plot { Ink }

// The distance to the nearest stroke is only kept this far out, in millimetres.
const reach = 0.3

pub type Paper { distances: Grid }

pub fn Paper.of(svg: Str, ink: Ink) -> Paper {
  layer = svg.cut_text("<g id=\"{ink}\"").1 else panic("a layer is missing")
  var distances = Grid.of(Frame.covering(at(0.0, 0.0), at(297.0, 420.0), 0.0625), _ => reach)
  for line in layer.cut_text("</g>").0.lines() {
    steps = line.strip_prefix(`<path d="M`) else continue
    numbers = steps.trim_suffix(`"/>`)
      .replace("l", " ")
      .words()
      .map(word => (word.to_float() else panic("a path is misspelled")) / 100.0)
    var pen = at(numbers[0], numbers[1])
    for step in numbers[2..].chunks(2) {
      (from, to) = (pen, pen + at(step[0], step[1]))
      distances.rework(from.min(to) - reach, from.max(to) + reach, (spot, least) => {
        min(least, distance_to_step(spot, from, to))
      })

      pen = to
    }
  }

  Paper { distances }
}

// How far a spot is from the middle of the nearest stroke.
pub fn Paper.distance(self, spot: Vec) -> F64 { @distances.sample(spot) }
