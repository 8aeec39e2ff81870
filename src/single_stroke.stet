// Lettering in single strokes of the pen, for the small print and the addresses.
import ./alphabet { Glyph, Shape, spell }
import ./geometry { Curve, Vec, at, length, mix, resampled, whole }

// These are the small print's sizes, in millimetres. A straight line enlarges them all alike.
const cap_height = 2.35
const letter_gap = 0.65
pub const word_gap = 1.1

// A curved line may be set in this share of its usual width. The letters only move closer.
const tightest = 0.95

fn width(glyph: Glyph) -> F64 {
  (left, right) = glyph.span()
  (right - left) * cap_height / 100.0
}

pub fn text_width(text: Str) -> F64 {
  spell(text).sum(word => word.sum(glyph => width(glyph) + letter_gap) + word_gap) - word_gap
}

// Each glyph of a text, and how far along the line it starts.
fn spaced(text: Str) -> List<(Glyph, F64)> {
  var letters = List<(Glyph, F64)>(), passed = 0.0
  for word in spell(text) {
    for glyph in word {
      letters.push((glyph, passed))
      passed += width(glyph) + letter_gap
    }

    passed += word_gap
  }

  letters
}

// A shape's strokes, in the alphabet's units. Lines that meet end to end are drawn without lifting
// the pen.
fn skeleton(shape: Shape) -> List<Curve> {
  var strokes = List<Curve>()
  for line in shape.lines {
    if edit strokes.last() is some(stroke) and stroke.last() == line.curve.first() {
      stroke += line.curve[1..]
    } else {
      strokes.push(line.curve)
    }
  }

  for serif in shape.serifs {
    if serif.ending == :dot {
      strokes.push(
        [at(-3.0, 0.0), at(0.0, 3.0), at(3.0, 0.0), at(0.0, -3.0), at(-3.0, 0.0)].map(
          step => serif.spot + step
        )
      )
    }
  }

  strokes
}

// Tails and accents are drawn short, since an arm has little room above and below its letters.
fn tucked(y: F64) -> F64 { mix(y.clamp(0.0, 100.0), y, 0.65) }

// A line whose capitals are `height` tall. It stands on y = 0, and runs right from about x = 0.
pub fn straight_line(text: Str, height: F64) -> List<Curve> {
  spaced(text).flat_map(((glyph, start)) => {
    left = glyph.span().0
    skeleton(glyph.shape()).map(stroke => stroke.map(spot => {
      at(start / cap_height + (spot.x - left) / 100.0, -tucked(spot.y) / 100.0) * height
    }))
  })
}

// The width of a straight line, to within a letter's gap.
pub fn straight_width(text: Str, height: F64) -> F64 { text_width(text) * height / cap_height }

// The space between two words of a straight line.
pub fn word_space(height: F64) -> F64 { (letter_gap + word_gap) * height / cap_height }

// A track is the curve that the middles of the letters follow. They're spaced along their feet, on
// the inside of the curl, so that they fan out and don't collide.
fn baseline(track: [Vec]) -> Curve {
  List.filled_by(track.size - 1, i => {
    track[i] + (track[i + 1] - track[i]).normalize_or_zero().perpendicular() * (cap_height / 2.0)
  })
}

pub fn room_along(track: [Vec]) -> F64 { length(baseline(track)) }

pub fn has_room(track: [Vec], text: Str) -> Bool {
  tightest * text_width(text) <= room_along(track)
}

// A line that's spread or tightened to fill a track. `squash` is the share of their full height
// that its letters have.
pub fn curved_line(text: Str, track: [Vec], squash: F64) -> List<Curve> {
  feet = resampled(baseline(track), 0.05)
  room = length(feet)
  spread = room / text_width(text)
  spaced(text).flat_map(((glyph, start)) => {
    middle = start + (width(glyph) + letter_gap) / 2.0
    index = whole(middle * spread / room * F64(feet.size - 1))
    forward = (feet[index + 1] - feet[index - 1]).normalize_or_zero()
    centre = (glyph.span().0 + glyph.span().1) / 2.0
    skeleton(glyph.shape()).map(stroke => stroke.map(spot => {
      upright = at(spot.x - centre, -mix(50.0, tucked(spot.y), squash))
      feet[index] + upright.rotate(forward) * (cap_height / 100.0)
    }))
  })
}
