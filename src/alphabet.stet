// The skeletons of the letters. The signs flesh them out with a brush, and the small print draws
// them as they are. A capital is 100 units tall, and here y runs up from the baseline.
import unicode
import ./geometry { Curve, Vec, at, bend }

// A shaded line is fat where it runs up or down and thin where it runs across, as a chisel brush
// leaves it. The other two keep one width.
pub type Weight = shaded | thin | heavy

pub data Line { curve: Curve, weight: Weight }

pub table Ending | code: Str {
  slab           | "S"
  beak_up        | "U"
  beak_down      | "D"
  beak_both      | "B"
  dot            | "o"
  ball_left      | "<"
  ball_right     | ">"
}

pub data Serif { spot: Vec, ending: Ending, weight: Weight }
pub data Shape { lines: List<Line>, serifs: List<Serif> }

// In a recipe, "|" lifts the brush, and "x,y" moves it there in a straight line. With "h" or "v" in
// front, it makes a quarter turn that sets off horizontally or vertically, and with "c" a Bézier
// curve. A weight's name holds until the brush is lifted, and an ending's code puts one where it
// is.
table recipe(letter: Char) -> Str? {
  'A'  => "thin 0,0 S 29,100 | 34,100 63,0 S | 9,30 54,30"
  'B'  => "0,0 S 0,100 S | 0,100 24,100 h49,76 v24,53 0,53 | 24,53 h53,27 v26,0 0,0"
  'C'  => "thin 63,72 < v33,100 shaded h0,50 v34,0 thin c49,0,61,10,64,30"
  'D'  => "0,0 S 0,100 S | 0,100 22,100 h56,50 v22,0 0,0"
  'E'  => "0,0 S 0,100 S | 0,100 55,100 D | 0,52 33,52 B | 0,0 56,0 U"
  'F'  => "0,0 S 0,100 S | 0,100 55,100 D | 0,48 33,48 B"
  'G'  => "thin 63,76 < v33,100 shaded h0,50 v29,0 thin c40,0,50,5,56,16 | 56,0 56,42 S | 38,42 56,42"
  'H'  => "0,0 S 0,100 S | 53,0 S 53,100 S | 0,52 53,52"
  'I'  => "0,0 S 0,100 S"
  'J'  => "46,100 S 46,30 v20,0 thin h-4,26 >"
  'K'  => "0,0 S 0,100 S | thin 56,100 S 0,36 | 25,60 58,0 S"
  'L'  => "0,0 S 0,100 S | 0,0 53,0 U"
  'M'  => "thin 0,0 S 0,100 | 7,100 S 36,0 | thin 41,0 70,100 | 78,100 S 78,0 S"
  'N'  => "thin 0,0 S 0,100 | 7,100 S 50,0 | thin 59,0 59,100 S"
  'O'  => "30,100 h0,50 v30,0 h60,50 v30,100"
  'P'  => "0,0 S 0,100 S | 0,100 24,100 h52,72 v24,43 0,43"
  'Q'  => "30,100 h0,50 v30,0 h60,50 v30,100 | 22,20 c42,24,36,-20,68,-16"
  'R'  => "0,0 S 0,100 S | 0,100 24,100 h50,75 v24,51 0,51 | 22,51 h49,26 49,18 v62,0 thin h74,17"
  'S'  => "thin 56,79 < v26,100 shaded h2,74 heavy c2,50,50,54,50,27 shaded v26,0 thin h-8,23 >"
  'T'  => "35,0 S 35,100 | 0,100 D 70,100 D"
  'U'  => "0,100 S 0,32 v30,0 thin h56,32 56,100 S"
  'V'  => "0,100 S 29,0 | thin 35,0 64,100 S"
  'W'  => "0,100 S 22,0 | thin 28,0 47,100 | 53,100 74,0 | thin 80,0 101,100 S"
  'X'  => "0,100 S 56,0 S | thin 0,0 S 56,100 S"
  'Y'  => "0,100 S 30,44 | thin 36,46 63,100 S | 31,48 31,0 S"
  'Z'  => "2,100 D 58,100 | 50,100 6,0 | -2,0 56,0 U"
  '0'  => "24,100 h0,50 v24,0 h48,50 v24,100"
  '1'  => "20,0 S 20,100 | thin 20,100 c12,86,4,82,-6,80"
  '2'  => "thin -4,74 > v24,100 shaded h48,73 c48,42,2,42,0,6 | heavy 2,8 46,8 | 52,0 U"
  '3'  => "thin -4,78 > v22,100 shaded h45,77 v16,54 h48,27 v22,0 thin h-6,24 >"
  '4'  => "42,0 S 42,100 | thin 36,100 -4,32 66,32"
  '5'  => "heavy 8,92 44,92 | thin 2,96 0,54 c6,60,14,63,23,63 shaded h48,32 v22,0 thin h-6,22 >"
  '6'  => "thin 52,80 < v28,100 shaded h0,46 v25,0 h49,30 v26,60 thin h2,36"
  '7'  => "0,100 D 56,100 | 48,96 c36,66,20,44,20,6"
  '8'  => "24,54 h3,77 v24,100 h45,77 v24,54 h0,27 v24,0 h48,27 v24,54"
  '9'  => "thin -3,20 > v21,0 shaded h49,54 v24,100 h0,70 v23,40 thin h47,64"
  '&'  => "76,0 c50,0,14,52,14,79 v32,100 thin h50,80 c50,64,36,58,22,52 shaded h0,25 v26,0 thin c50,0,68,22,70,52 S"
  '!'  => "heavy 0,90 0,66 | thin 0,66 0,36 | 0,8 o"
  '?'  => "thin -4,76 > v22,100 shaded h44,76 c44,54,20,58,20,40 | 20,8 o"
  '.'  => "0,8 o"
  ','  => "thin 8,8 < c8,-6,4,-14,-6,-20"
  ':'  => "0,8 o | 0,60 o"
  '\'' => "thin 8,92 < c8,78,4,68,-6,62"
  '-'  => "heavy 0,46 20,46"
  '+'  => "thin 0,50 48,50 | thin 24,24 24,76"
  '/'  => "thin 0,0 36,100"
  '%'  => "thin 8,0 52,100 | 2,82 o | 58,18 o"
  '$'  => "thin 52,70 < v26,90 shaded h2,69 heavy c2,50,48,52,48,31 shaded v24,10 thin h-6,30 > | thin 25,-4 25,100"
  '£'  => "thin 64,76 < v38,100 shaded h14,66 14,0 | -8,0 58,0 U | -8,48 40,48"
  '*'  => "thin 0,50 16,68 32,50 16,32 0,50"
  else => none
}

// `mark` is the combining character that stands for an accent. Its recipe is centred over a letter.
pub table Accent | mark: Char? | recipe: Str {
  plain          | none        | ""
  grave          | '\u{300}'   | "thin -12,126 8,114"
  acute          | '\u{301}'   | "thin -8,114 12,126"
  circumflex     | '\u{302}'   | "thin -16,114 0,126 16,114"
  tilde          | '\u{303}'   | "thin -20,115 c-8,136,8,104,20,125"
  diaeresis      | '\u{308}'   | "thin -16,117 -16,122 | thin 16,117 16,122"
  ring           | '\u{30a}'   | "thin 0,128 h-11,118 v0,108 h11,118 v0,128"
  cedilla        | '\u{327}'   | "thin 2,0 0,-10 h12,-18 v-8,-26"
}

fn spots(code: Str) -> List<Vec> {
  numbers = code.split(',').map(number => number.to_float() else panic("a recipe is misspelled"))
  List.filled_by(numbers.size / 2, i => at(numbers[2 * i], numbers[2 * i + 1]))
}

// The points after `from` that one word of a recipe leads through.
fn path(from: Vec, word: Str) -> Curve {
  steps = 12
  if word[0] == 'c' {
    points = spots(word[1..])
    return bend(from, points[0], points[1], points[2], steps)
  }

  if word[0] is not 'h' | 'v' { return spots(word) }
  to = spots(word[1..])[0]
  corner = if word[0] == 'h' { at(to.x, from.y) } else { at(from.x, to.y) }
  bend(from, from.mix(corner, 0.6), to.mix(corner, 0.6), to, steps)
}

fn Shape.follow(edit self, steps: Str, shift: Vec) {
  for stroke in steps.split('|') {
    var weight = Weight.shaded, brush: Vec? = none
    for word in stroke.words() {
      if Weight.from_name(word) is some(named) {
        weight = named
      } else if brush is some(spot) {
        if Ending.all.first_where(ending => ending.code == word) is some(ending) {
          @serifs.push(Serif { spot: spot + shift, ending, weight })
        } else {
          curve = [spot] + path(spot, word)
          @lines.push(Line { curve: curve.map(point => point + shift), weight })
          brush = curve.last()
        }
      } else {
        brush = spots(word)[0]
      }
    }
  }
}

// How far left and right the skeleton goes.
fn Shape.span(self) -> (F64, F64) {
  xs = @lines.flat_map(line => line.curve.map(spot => spot.x)) + @serifs.map(serif => serif.spot.x)
  (xs.min() else panic("a shape is blank"), xs.max() else panic("a shape is blank"))
}

// How far an accent rises above the capitals, and how far a tail hangs below the baseline.
fn Shape.overhang(self) -> (F64, F64) {
  var above = 0.0, below = 0.0
  for line in @lines {
    for spot in line.curve {
      (above, below) = (max(above, spot.y - 100.0), max(below, -spot.y))
    }
  }

  (above, below)
}

fn Shape.of(letter: Char, accent: Accent) -> Shape {
  var shape = Shape { lines: [], serifs: [] }
  shape.follow(recipe(letter) else panic("a letter has a recipe"), at(0.0, 0.0))
  (left, right) = shape.span()
  shape.follow(accent.recipe, at((left + right) / 2.0, 0.0))
  shape
}

// Every character that has a recipe. They all come before U+0400.
const letters: List<Char> = List
  .filled_by(0x400, code => code)
  .filter_map(code => Char.of(u32(code)))
  .filter(character => recipe(character) is not none)

// A character that can be painted, with `letter` as its position in `letters`. A glyph only names
// its shape, so that even a huge text is cheap to spell.
pub type Glyph { letter: u8, accent: Accent }

// A value for every glyph, in a row for each letter. Kept in a constant, they're all worked out
// when the program is built.
pub type GlyphTable<T> { rows: List<[T; Accent.all.size]> }

pub fn GlyphTable.of<T: Copy>(value_for: fn(Glyph) -> T) -> GlyphTable<T> {
  rows = List.filled_by(letters.size, letter => {
    plain = Glyph { letter: u8(letter), accent: :plain }
    var row = [value_for(plain); Accent.all.size]
    for accent in Accent.all { row[Int(accent)] = value_for(Glyph { ..plain, accent }) }
    row
  })

  GlyphTable { rows }
}

pub fn GlyphTable.get(self, glyph: Glyph) -> read T { @rows[glyph.letter][Int(glyph.accent)] }

const shapes: GlyphTable<Shape> =
  GlyphTable.of(glyph => Shape.of(letters[glyph.letter], glyph.accent))

const spans: GlyphTable<(F64, F64)> = GlyphTable.of(glyph => glyph.shape().span())
const overhangs: GlyphTable<(F64, F64)> = GlyphTable.of(glyph => glyph.shape().overhang())

pub fn Glyph.shape(self) -> read Shape { shapes.get(self) }

pub fn Glyph.span(self) -> (F64, F64) { spans.get(self) }

pub fn Glyph.overhang(self) -> (F64, F64) { overhangs.get(self) }

pub type Word = List<Glyph>
pub type Unpaintable { pub character: Char }

pub fn Unpaintable.message(self) -> Text {
  "the sign painter has no letter for '{@character}' (U+{Int(@character).hex(4).upper_ascii()})"
}

// In capitals, with single spaces.
pub fn tidy(text: Str) -> Text { unicode.upper(unicode.words(text).join(" ")) }

// Texts that are painted alike come out the same, however their accents and apostrophes were typed.
pub fn as_painted(text: Str) -> Text { unicode.nfc(unicode.upper(text)).replace("’", "'") }

// A word's letters, as capitals. Each has room for one accent.
fn glyphs(word: Str) -> Word {
  var found = List<Glyph>()
  for character in as_painted(word).chars {
    for piece in unicode.nfd("{character}").chars {
      if letters.find(piece) is some(letter) {
        found.push(Glyph { letter: u8(letter), accent: :plain })
      } else if Accent.all.first_where(known => known.mark == piece) is some(accent)
          and edit found.last() is some(glyph)
          and glyph.accent == :plain {
        glyph.accent = accent
      } else {
        fail Unpaintable { character }
      }
    }
  }

  found
}

pub fn spell(text: Str) -> List<Word> { unicode.words(text).map(word => glyphs(word)) }
