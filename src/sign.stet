// A sign is lettering that's raised out of the water. Each letter is a steep ridge in the stream
// function, so the currents that meet it swerve along it and bunch until they look solid.
import ./alphabet { Glyph }
import ./brush { Setting, face, paint_glyph, painted_span }
import ./course { Swell }
import ./geometry { Vec, at, whole }
import ./grid { Frame, Grid }
import ./plot { Ink }

pub type Word = List<Glyph>

// These are shares of a capital's height.
const letter_gap = 0.115
pub const word_gap = 0.42
const line_gap = 0.3

// Letters are squeezed or widened to fill their line, but only so far.
pub const least_stretch = 0.76
pub const most_stretch = 1.1

fn advance(glyph: Glyph) -> F64 {
  (left, right) = painted_span(glyph)
  (right - left) / 100.0 + letter_gap
}

// How many times its height a line of words is, if it isn't stretched.
pub fn line_width(words: [Word]) -> F64 {
  words.sum(word => word.sum(advance) - letter_gap + word_gap) - word_gap
}

pub fn block_height(line_count: Int, cap_height: F64) -> F64 {
  cap_height * (F64(line_count) * (1.0 + line_gap) - line_gap)
}

// The lines are centred between `left` and `right`, and together on `middle_y`.
pub data Sign {
  ink: Ink,
  lines: List<List<Word>>,
  cap_height: F64,
  stretch: F64,
  left: F64,
  right: F64,
  middle_y: F64,
}

pub fn Sign.height(self) -> F64 { block_height(@lines.size, @cap_height) }

fn Sign.depths(self) -> Grid {
  margin = at(0.3 * @cap_height + 3.0, @height() / 2.0 + 0.4 * @cap_height + 3.0)
  frame = Frame.covering(at(@left, @middle_y) - margin, at(@right, @middle_y) + margin, 0.125)
  var depths = Grid.of(frame, _ => -brush.reach)
  unit = @cap_height * @stretch
  for row, words in @lines {
    baseline = @middle_y - @height() / 2.0 + block_height(row + 1, @cap_height)
    var x = (@left + @right - line_width(words) * unit) / 2.0
    for word in words {
      for glyph in word {
        origin = at(x - painted_span(glyph).0 / 100.0 * unit, baseline)
        paint_glyph(edit depths, glyph, Setting {
          origin,
          cap_height: @cap_height,
          stretch: @stretch,
          face: face(@ink),
        })

        x += advance(glyph) * unit
      }

      x += (word_gap - letter_gap) * unit
    }
  }

  depths
}

// A cliff that's one level high, so that exactly one line runs along every part of an edge.
fn cliff(depth: F64) -> F64 { (depth / 0.16).clamp(0.0, 1.0) }

pub fn ridge(depth: F64) -> F64 { cliff(depth) + max(depth - 0.1, 0.0) / 0.3 }

// A drop shadow is a flight of terraces down and to the left, where sign painters put it. The
// currents step down them in echoes of the letter's edge. This is how far each echo is shifted.
const terrace = 0.75

fn shadow(paint: Grid, spot: Vec, terraces: Int) -> F64 {
  var height = 0.0, deepest = -brush.reach
  for step in 1..=4 * terraces {
    deepest = max(deepest, paint.sample(spot + at(1.0, -1.0) * (terrace * F64(step) / 4.0)))
    if step % 4 == 0 { height += cliff(deepest) }
  }

  height
}

// What a sign adds to the stream function.
pub data Relief { paint: Grid, terraces: Int, swell: Swell, middle_y: F64 }

pub fn Sign.relief(self, swell: Swell) -> Relief {
  Relief { paint: @depths(), terraces: whole(@cap_height / 12.0 + 0.6), swell, middle_y: @middle_y }
}

pub fn Relief.height(self, spot: Vec) -> F64 {
  if (spot.y - @middle_y).abs() > 50.0 { return 0.0 }

  // A whole column of the sign rides the swell together, so letters stay upright and keep their
  // height.
  level = spot - at(0.0, @swell.drop(at(spot.x, @middle_y)))
  ridge(@paint.sample(level)) + shadow(@paint, level, @terraces)
}
