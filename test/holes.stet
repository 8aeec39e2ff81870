// Checks that each hole in a character looks as it would if that character stood alone in water
// that didn't flow. So it has the character's outline and shadow in it, and nothing else.
import parallel
import unicode
import /src/alphabet { Glyph }
import /src/brush { Setting, paint_glyph }
import /src/contour { contours }
import /src/course { Swell, still_water }
import /src/geometry { Vec, at, length }
import /src/grid { Frame, Grid }
import /src/plan { Plan }
import /src/relief { Relief }
import /src/sign { Sign }
import ./paper { Paper }

const cell = 0.125

// Its cells line up with a grid that has a corner at `anchor`. On other cells than the program's,
// the sharp tip of a shadow would be traced differently.
fn frame_around(low: Vec, high: Vec, anchor: Vec) -> Frame {
  Frame.covering(anchor + (low - anchor - 1.0).map(x => x.floor()), high + 1.0, cell)
}

fn alone(glyph: Glyph, setting: Setting, anchor: Vec) -> Relief {
  (origin, size) = (setting.origin, setting.cap_height)
  frame = frame_around(origin - at(0.5, 1.4) * size, origin + at(1.6, 0.4) * size, anchor)
  var paint = Grid.of(frame, _ => -brush.reach)
  paint_glyph(edit paint, glyph, setting)
  shadow_length = if size < 8.0 { 0.0 } else { 0.2 + 0.065 * size }
  Relief { paint, shadow_length, swell: still_water }
}

// The spots of each patch of bare paper that the paint encloses, found by flooding. The outline's
// ink spreads a little past the paint, so a crack doesn't let the flood out.
fn enclosed(paint: Grid) -> List<List<Vec>> {
  columns = paint.frame.columns
  var is_dry = paint.values.map(depth => depth < -0.05), patches = List<List<Vec>>()
  for start in 0..is_dry.size {
    if not is_dry[start] { continue }
    var pending: List<Int> = [start], patch = List<Vec>()
    while pending.pop() is some(i) {
      if is_dry.get(i) != true { continue }
      is_dry[i] = false
      patch.push(paint.frame.spot(i % columns, i / columns))
      for step in [1, columns - 1, columns, columns + 1] { pending.extend([i - step, i + step]) }
    }

    // The patch that starts in the corner is the paper around the character.
    if start > 0 { patches.push(patch) }
  }

  patches
}

// The paper around a hole, with just its character raised from water that's all at one level.
// `drop` is how far the swell moves the character at each x.
fn becalmed(character: Relief, hole: [Vec], level: F64, drop: pure fn(F64) -> Vec) -> Paper {
  var low = hole[0], high = hole[0]
  for spot in hole { (low, high) = (low.min(spot), high.max(spot)) }
  frame = frame_around(low, high, at(0.0, 0.0))
  surface = Grid.of(frame, spot => level + character.height(spot - drop(spot.x)))
  curves = contours(surface).map(line => line.curve)
  Paper.scrap(low - cell, high + cell, curves.filter(curve => length(curve) >= 0.5))
}

// Whether a stroke runs through a spot on one paper, and misses it on the other.
fn differ_at(spot: Vec, one: Paper, other: Paper) -> Bool {
  (a, b) = (one.distance(spot), other.distance(spot))
  min(a, b) < 0.07 and max(a, b) > 0.2
}

// Where a shadow's lines fall depends on how high the water stands, and any height will do.
const levels = List.filled_by(10, i => 0.5 + 0.099 * F64(i))

// For each character of a sign, whether all of its holes are as they should be.
pub fn are_holes_clear(paper: Paper, shown: Sign, swell: Swell) -> List<Bool> {
  anchor = shown.blank().frame.origin
  parallel.map(shown.letters(), ((glyph, setting)) => {
    character = alone(glyph, setting, anchor)
    enclosed(character.paint).all(patch => {
      hole = patch.map(spot => spot + at(0.0, swell.drop(at(spot.x, shown.middle_y))))
      levels.any(level => {
        calm = becalmed(character, hole, level, x => at(0.0, swell.drop(at(x, shown.middle_y))))
        not hole.any(spot => differ_at(spot, paper, calm))
      })
    })
  })
}

// `papers` has each layer plotted alone, black's first.
pub fn hole_faults(plan: Plan, papers: [Paper]) -> List<Text> {
  texts = [plan.quarrel.black.name, plan.quarrel.brown.name] + plan.quarrel.boasts
  var faults = List<Text>()
  for i, shown in plan.layout.names + plan.layout.boasts {
    are_clear = are_holes_clear(papers[i % 2], shown, plan.layout.course.swell)
    for place, character in unicode.graphemes(texts[i].replace(" ", "")) {
      if not are_clear[place] {
        faults.push(
          "\"{texts[i]}\" has the wrong strokes in a hole of character {place + 1}, {character}"
        )
      }
    }
  }

  faults
}
