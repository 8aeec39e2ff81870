import /test/samples { repertoire }
import ./alphabet { spell }
import ./contour { contours }

fn sample(text: Str, ink: Ink) -> Sign {
  lines: List<List<Word>> = [spell(text)]
  Sign { ink, lines, cap_height: 20.0, stretch: 1.1, left: 0.0, right: 60.0, middle_y: 0.0 }
}

// How many runs of paint a level line passes through.
fn runs(paint: Grid, y: F64) -> Int {
  is_painted = List.filled_by(700, i => paint.sample(at(F64(i) / 10.0 - 5.0, y)) > 0.0)
  List.filled_by(699, i => is_painted[i + 1] and not is_painted[i]).count(starts => starts)
}

test "squeezed letters keep their counters open and stay apart" {
  paint = Sign { ..sample("HOH", each(Ink.all)), stretch: least_stretch }.depths()
  expect runs(paint, 4.0) == 6
  expect runs(paint, -10.5) == 0 and runs(paint, 10.5) == 0
}

test "a serif is much wider than its stem" {
  paint = sample("I", :black).depths()
  expect paint.sample(at(34.5, 9.0)) > 0.0 and paint.sample(at(34.5, 0.0)) < 0.0
}

test "the shadow falls down and to the left" {
  raised = sample("I", :black).relief(course.still_water)
  expect raised.height(at(30.0, 10.5)) > 0.0 and raised.height(at(30.0, -10.5)) == 0.0
  expect raised.height(at(26.0, 0.0)) > 0.0 and raised.height(at(34.0, 0.0)) == 0.0
}

test "currents that meet a letter swerve up it, and come out on the far side" {
  raised = sample("I", :black).relief(course.still_water)
  frame = Frame.covering(at(0.0, -60.0), at(60.0, 20.0), 0.125)
  lines = contours(Grid.of(frame, spot => spot.y / 2.0 + 0.25 + raised.height(spot)))
  current = lines.first_where(line => line.level == 4) else panic("there's a line at every level")
  expect (current.curve[0].x - current.curve[current.curve.size - 1].x).abs() == 60.0
  expect current.curve[0].y == 7.5 and current.curve.any(spot => spot.y < -7.5)
}

// Whether a squeezed word's first and last letters have 0.6 mm of paper between them.
fn are_ends_apart(word: Str, ink: Ink) -> Bool {
  shown = Sign { ..sample(word, ink), stretch: least_stretch }
  words = shown.lines[0]
  starts = positions(words).0
  paints = [0, starts.size - 1].map(i => {
    var paint = shown.blank()
    origin = at(10.0 + starts[i] * 20.0 * least_stretch, 10.0)
    setting = Setting { origin, cap_height: 20.0, stretch: least_stretch, face: face(shown.ink) }
    paint_glyph(edit paint, words[0][i], setting)
    paint.values
  })

  List.filled_by(paints[0].size, i => min(paints[0][i], paints[1][i])).all(depth => depth < -0.3)
}

test "letters tuck in where their shapes allow, but never touch" {
  expect line_width(spell("WA")) < line_width(spell("W")) + line_width(spell("A"))
  pair = each("WA", "LY", "LT", "AV", "TA", "F.", "L'", "RS", "P,", "YO", "A-")
  expect are_ends_apart(pair, each(Ink.all))
}

test "brown's serifs don't run into the next letter's" {
  paint = Sign { ..sample("TT", :brown), cap_height: 12.0, stretch: least_stretch }.depths()
  expect runs(paint, -5.0) == 2
}

test "letters don't meet under an apostrophe or over a full stop" {
  expect are_ends_apart(each("L'A", "F.Y", "V,Y", "'.'", ",'A"), each(Ink.all))
}

// Whether ink could join two of a sign's letters. This spreads out over the paint from each letter
// in turn, and jumps any gap that's no wider than the pen, which is two cells.
fn has_touching_letters(shown: Sign) -> Bool {
  paint = shown.depths()
  row = paint.frame.columns
  jumps = [1, 2, row - 1, row, row + 1, 2 * row]
  var is_reached = List.filled(paint.values.size, false)
  for (glyph, setting) in shown.letters() {
    var alone = shown.blank()
    paint_glyph(edit alone, glyph, setting)
    var pending = List.filled_by(alone.values.size, i => i).filter(i => alone.values[i] > 0.0)
    if pending.any(i => is_reached[i]) { return true }
    while pending.pop() is some(i) {
      if is_reached[i] or paint.values[i] <= 0.0 { continue }
      is_reached[i] = true
      for jump in jumps { pending += [i - jump, i + jump] }
    }
  }

  false
}

// The smallest and most squeezed sign that there can be, with a line for each text.
fn cramped(texts: [Text], ink: Ink) -> Sign {
  lines = texts.map(text => spell(text))
  width = 5.0 * (lines.map(words => line_width(words)).max() else panic("a sign has lines"))
  Sign { ..sample("I", ink), lines, cap_height: 5.0, stretch: least_stretch, right: width }
}

const characters = "{repertoire}ÀÉÎÏÑÜÅÇ".char_list()

test "no character touches the next, whichever two they are" {
  set_time_limit(300s)
  ink = each(Ink.all)
  first = each(characters)
  expect characters.filter(next => has_touching_letters(cramped(["{first}{next}"], ink))) == []
}

test "no letters touch in any sign" (ink: Ink, picks: [[u8; 6]; 2], growth: u8, widening: u8) {
  texts = picks.map(line => line.map(i => "{characters[Int(i) % characters.size]}").join(""))
  smallest = cramped(texts, ink)
  scale = 1.0 + F64(growth) / 128.0
  expect not has_touching_letters(Sign {
    ..smallest,
    cap_height: scale * smallest.cap_height,
    stretch: geometry.mix(least_stretch, most_stretch, F64(widening) / 255.0),
    right: scale * most_stretch * smallest.right,
  })
}

test "a tail keeps clear of an accent on the line below" {
  (upper, lower) = each(("Ç", "Å"), ("Ç", "É"), ("Q", "Ñ"), (",", "Ô"), ("E", "Å"))
  ink = each(Ink.all)
  both = Sign { ..sample(upper, ink), lines: [spell(upper), spell(lower)] }.depths()

  // A millimetre of bare paper runs between the lines.
  rows = List.filled_by(120, i => runs(both, F64(i - 60) / 10.0))
  expect rows.count(count => count == 0) >= 10
}

test "a swash keeps clear of the tails above it" {
  shown = Sign { ..sample(each("ÇÇ", "QQ", "I,"), each(Ink.all)), headroom: 20.0 }
  paint = shown.depths()
  dabs = shown.flourishes()
  expect not dabs.is_empty()
    and dabs.all(dab => paint.sample(dab.to) < -min(dab.to_radius, 1.0) - 0.3)
}

test "paint is as deep where strokes join as the nearest edge is far" {
  // The serif alone is 1.5 mm deep here, and the stem is cut off 2 mm below.
  expect sample("I", :black).depths().sample(at(30.0, 8.0)).is_near(2.0, 0.1)
}
