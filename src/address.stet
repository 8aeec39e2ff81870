// Sets the shops' addresses in one line at the foot of the sheet, below the river's mouth.
import ./course { sheet_size }
import ./geometry { Curve, at }
import ./plot { Ink }
import ./script { Line, Script }
import ./single_stroke { straight_line, straight_width, word_space }

const cap_height = 3.0
const baseline_y = sheet_size.y - 5.0
const left_margin = 10.0
const right_margin = sheet_size.x - 10.0

pub data Address { ink: Ink, line: Line, strokes: List<Curve> }

// How far left and right the pen goes.
fn span(strokes: [Curve]) -> (F64, F64) {
  xs = strokes.flat_map(stroke => stroke.map(spot => spot.x))
  (xs.min() else panic("an address is blank"), xs.max() else panic("an address is blank"))
}

// Sets all of a script's line against its ink's own margin, or refuses it.
fn Address.of(ink: Ink, line: Line) -> Address {
  claim if succeeds { result.ink == ink and result.line == line }

  // A line that's wider than the whole sheet is refused before it's given any strokes.
  if straight_width(line.words, cap_height) > sheet_size.x { fail line.too_long() }
  lettering = straight_line(line.words, cap_height)
  (left, right) = span(lettering)
  if right - left > right_margin - left_margin { fail line.too_long() }
  shift = at(if ink == :black { left_margin - left } else { right_margin - right }, baseline_y)
  strokes = lettering.map(stroke => stroke.map(spot => spot + shift))
  Address { ink, line, strokes }
}

// The addresses that a script has, black's first.
pub fn addresses(script: Script) -> List<Address> {
  // Each of the script's addresses is set in its own shop's ink, and no other is.
  claim if succeeds {
    every ink: Ink {
      if script.line_for(:address(ink)) is some(line) {
        result.count(address => address.ink == ink) == 1
          and result.any(address => address.ink == ink and address.line == line)
      } else {
        result.all(address => address.ink != ink)
      }
    }
  }

  var found = List<Address>()
  for ink in Ink.all {
    line = script.line_for(:address(ink)) else continue
    found.push(Address.of(ink, line))
  }

  // The inks mustn't touch, and any nearer than a space, two addresses would read as one.
  if found is [black, brown] {
    gap = span(brown.strokes).0 - span(black.strokes).1
    if gap < word_space(cap_height) { fail black.line.meets(brown.line) }
  }

  found
}
