// Sets the lines of a sign, with their flourishes, and paints them.
import ./alphabet { Glyph, Word }
import ./brush { Dab, Outline, Setting, even_out, face, paint_glyph }
import ./course { Swell, push }
import ./flourish { spray, swash }
import ./geometry { at }
import ./grid { Frame, Grid }
import ./plot { Ink }
import ./relief { Relief }

// These are shares of a capital's height.
const letter_gap = 0.115
pub const word_gap = 0.42
const line_gap = 0.3
const tail_gap = 0.04

// Letters are squeezed or widened to fill their line, but only so far.
pub const least_stretch = 0.76
pub const most_stretch = 1.1

fn gap_between(letter: Glyph, next: Glyph) -> F64 {
  letter_gap - Outline.of(letter).kern(Outline.of(next)) / 100.0
}

// Where each glyph of a line starts, and where the line ends, in capital heights.
fn positions(words: [Word]) -> (List<F64>, F64) {
  var starts = List<F64>(), x = -word_gap
  for word in words {
    var ends = List<F64>()
    for i, glyph in word {
      outline = Outline.of(glyph)
      x += if i == 0 { word_gap } else { gap_between(word[i - 1], glyph) }

      // Two letters that both tuck in around an apostrophe or a stop have to clear each other too.
      if i >= 2 { x = max(x, ends[i - 2] + gap_between(word[i - 2], glyph)) }

      starts.push(x - outline.left / 100.0)
      x += (outline.right - outline.left) / 100.0
      ends.push(x)
    }
  }

  (starts, x)
}

// How many times its height a line of words is, if it isn't stretched.
pub fn line_width(words: [Word]) -> F64 { positions(words).1 }

// How far a line's accents rise above it, and its tails hang below it, in capital heights.
pub fn overhang(words: [Word]) -> (F64, F64) {
  var above = 0.0, below = 0.0
  for word in words {
    for (accent, tail) in word.map(glyph => glyph.overhang()) {
      (above, below) = (max(above, accent / 100.0), max(below, tail / 100.0))
    }
  }

  (above, below)
}

// From the top of the first line's capitals to the last baseline, in capital heights. Lines move
// apart if one's tails could meet the next one's accents.
pub fn block_height(lines: [List<Word>]) -> F64 {
  var height = 1.0
  for i in 1..lines.size {
    height += 1.0 + max(line_gap, overhang(lines[i - 1]).1 + overhang(lines[i]).0 + tail_gap)
  }

  height
}

// The lines are centred between `left` and `right`, and together on `middle_y`.
pub data Sign {
  ink: Ink,
  lines: List<List<Word>>,
  cap_height: F64,
  stretch: F64,
  left: F64,
  right: F64,
  middle_y: F64,
  headroom: F64 = 0.0,  // how much more height there is, for flourishes
}

pub fn Sign.height(self) -> F64 { block_height(@lines) * @cap_height }

pub fn Sign.thinnest_stroke(self) -> F64 { 2.0 * brush.hairline * @cap_height / 100.0 }

fn Sign.line_length(self, words: [Word]) -> F64 { line_width(words) * @cap_height * @stretch }

// The height of the swash under the lettering, and the gap above it. A cramped sign has neither.
fn Sign.underline(self) -> (F64, F64) {
  tail = overhang(@lines[@lines.size - 1]).1
  gap = max(1.2 + 0.1 * @cap_height, (tail + tail_gap) * @cap_height)
  size = min(@headroom - gap, 0.42 * @cap_height)
  if size >= 3.6 { (size, gap) } else { (0.0, 0.0) }
}

// The lettering moves up to make room for its swash, but by less than half, since it needs the calm
// water more.
pub fn Sign.baseline(self, row: Int) -> F64 {
  (size, gap) = @underline()
  @middle_y - @height() / 2.0 - 0.32 * (size + gap) + block_height(@lines[..row + 1]) * @cap_height
}

pub fn Sign.flourishes(self) -> List<Dab> {
  var dabs = List<Dab>()
  centre = (@left + @right) / 2.0
  for row, words in @lines {
    start = @line_length(words) / 2.0 + 0.3 * @cap_height
    width = min((@right - @left) / 2.0 - start, 1.5 * @cap_height)
    if width < 0.75 * @cap_height { continue }
    for way in [-1.0, 1.0] {
      origin = at(centre + way * start, @baseline(row) - @cap_height / 2.0)
      dabs += spray(origin, width, @cap_height, way)
    }
  }

  (size, gap) = @underline()
  if size > 0.0 {
    last = @lines.size - 1
    width = max(0.86 * @line_length(@lines[last]), 0.4 * (@right - @left))
    dabs += swash(at(centre, @baseline(last) + gap + size / 2.0), width, size, push(@ink))
  }

  dabs
}

pub fn Sign.blank(self) -> Grid {
  margin = at(
    0.3 * @cap_height + 3.0,
    @height() / 2.0 + min(@headroom, 0.3 * @cap_height) + 0.4 * @cap_height + 3.0,
  )
  frame = Frame.covering(at(@left, @middle_y) - margin, at(@right, @middle_y) + margin, 0.125)
  Grid.of(frame, _ => -brush.reach)
}

// Each glyph, and where it goes.
pub fn Sign.letters(self) -> List<(Glyph, Setting)> {
  var letters = List<(Glyph, Setting)>()
  unit = @cap_height * @stretch
  for row, words in @lines {
    left = (@left + @right - @line_length(words)) / 2.0
    starts = positions(words).0
    for i, glyph in words.flat_map(word => word) {
      origin = at(left + starts[i] * unit, @baseline(row))
      setting = Setting { origin, cap_height: @cap_height, stretch: @stretch, face: face(@ink) }
      letters.push((glyph, setting))
    }
  }

  letters
}

fn Sign.depths(self) -> Grid {
  var depths = @blank()
  for (glyph, setting) in @letters() { paint_glyph(edit depths, glyph, setting) }
  even_out(edit depths)
  depths
}

pub fn Sign.relief(self, swell: Swell) -> Relief {
  // A shadow would clog the smallest letters.
  shadow_length = if @cap_height < 8.0 { 0.0 } else { 0.2 + 0.065 * @cap_height }
  Relief { paint: @depths(), shadow_length, swell }
}

// Flourishes are too fine to cast a shadow.
pub fn Sign.ornament(self, swell: Swell) -> Relief {
  var paint = @blank()
  for dab in @flourishes() { dab.paint(edit paint) }
  Relief { paint, shadow_length: 0.0, swell }
}
