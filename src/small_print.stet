// Writes the small print along the arms of the eddies, in single strokes.
import random { Rng }
import ./alphabet { Glyph, spell }
import ./bragging { Quarrel }
import ./course { Course, Lobe, Swell }
import ./disclaimers { deal_excuses, deal_heckles, footnote, is_from_stock, last_resort }
import ./geometry { Curve, Vec, at, length, mix, resampled, whole }
import ./plot { Ink }
import ./script { Line, Part, Place, Script }

const cap_height = 2.35
const letter_gap = 0.65
const word_gap = 1.1

// A script's line may be set in this share of its usual width. The letters only move closer.
const tightest = 0.95

// The angle by which an arm starts sooner, if that's not enough for what the seed once put in it.
const extra_lead = 0.3

// A stroke that came nearer to the boundary would touch the band of lines along it.
const shore_clearance = 1.45

// `text` is the words, and then the diamonds that fill the arm. `track` is the line that the
// middles of the letters follow, and `squash` is the share of their full height that they have.
pub data Print {
  ink: Ink,
  words: Text,
  text: Text,
  track: Curve,
  squash: F64,
  strokes: List<Curve>,
}

fn width(glyph: Glyph) -> F64 {
  (left, right) = glyph.span()
  (right - left) * cap_height / 100.0
}

fn text_width(text: Str) -> F64 {
  spell(text).sum(word => word.sum(glyph => width(glyph) + letter_gap) + word_gap) - word_gap
}

// The indexes of phrases that leave the least of `room` empty. Each phrase is tried as the first,
// followed by any later ones that fit.
fn fullest(widths: [F64], room: F64) -> List<Int> {
  var best = List<Int>(), least_left = room
  for first in 0..widths.size {
    var chosen = List<Int>(), left = room
    for i in first..widths.size {
      if widths[i] <= left {
        chosen.push(i)
        left -= widths[i]
      }
    }

    if left < least_left { (best, least_left) = (chosen, left) }
  }

  best
}

// The opening, and then the phrases from the stock that best fill `room`.
fn choose_phrases(opening: [Text], stock: [Text], room: F64) -> List<Text> {
  gap = text_width("*") + 2.0 * word_gap
  left = room + gap - opening.sum(phrase => text_width(phrase) + gap)
  chosen = fullest(stock.map(phrase => text_width(phrase) + gap), left)
  opening + chosen.reversed().map(i => stock[i])
}

// Fills the rest of the room with diamonds.
fn padded(words: Str, room: F64) -> Text {
  claim if succeeds { result.starts_with(words) }

  var text: Text = words
  while text_width(text + " *") <= room { text += " *" }
  text
}

// A glyph's strokes, in its own units. Lines that meet end to end are drawn without lifting the
// pen.
fn skeleton(glyph: Glyph) -> List<Curve> {
  var strokes = List<Curve>()
  for line in glyph.shape().lines {
    if edit strokes.last() is some(stroke) and stroke.last() == line.curve.first() {
      stroke += line.curve[1..]
    } else {
      strokes.push(line.curve)
    }
  }

  for serif in glyph.shape().serifs {
    if serif.ending == :dot {
      strokes.push(
        [at(-3.0, 0.0), at(0.0, 3.0), at(3.0, 0.0), at(0.0, -3.0), at(-3.0, 0.0)].map(
          step => serif.spot + step
        )
      )
    }
  }

  strokes
}

// Tails and accents are drawn short, since an arm has little room above and below its letters.
fn tucked(y: F64) -> F64 { mix(y.clamp(0.0, 100.0), y, 0.65) }

// The same lettering in a straight line, enlarged until its capitals are `height` tall. It stands
// on y = 0, and runs right from about x = 0.
pub fn straight_line(text: Str, height: F64) -> List<Curve> {
  var strokes = List<Curve>(), passed = 0.0
  for word in spell(text) {
    for glyph in word {
      left = glyph.span().0
      for stroke in skeleton(glyph) {
        strokes.push(stroke.map(spot => {
          at(passed / cap_height + (spot.x - left) / 100.0, -tucked(spot.y) / 100.0) * height
        }))
      }

      passed += width(glyph) + letter_gap
    }

    passed += word_gap
  }

  strokes
}

// The width of a straight line, to within a letter's gap.
pub fn straight_width(text: Str, height: F64) -> F64 { text_width(text) * height / cap_height }

// The space between two words of a straight line.
pub fn word_space(height: F64) -> F64 { (letter_gap + word_gap) * height / cap_height }

fn Print.along(ink: Ink, track: Curve, words: Text, text: Text, squash: F64) -> Print {
  claim if succeeds {
    result.ink == ink and result.words == words and result.text == text
  }

  // Letters are spaced along their feet, on the inside of the curl, so that they fan out and don't
  // collide.
  feet = resampled(baseline(track), 0.05)
  spread = length(feet) / text_width(text)
  var strokes = List<Curve>(), passed = 0.0
  for word in spell(text) {
    for glyph in word {
      advance = width(glyph) + letter_gap
      index = whole((passed + advance / 2.0) * spread / length(feet) * F64(feet.size - 1))
      forward = (feet[index + 1] - feet[index - 1]).normalize_or_zero()
      centre = (glyph.span().0 + glyph.span().1) / 2.0
      for stroke in skeleton(glyph) {
        strokes.push(
          stroke.map(
            spot => feet[index]
              + at(spot.x - centre, -mix(50.0, tucked(spot.y), squash)).rotate(forward)
                * (cap_height / 100.0)
          )
        )
      }

      passed += advance
    }

    passed += word_gap
  }

  Print { ink, words, text, track, squash, strokes }
}

fn Print.is_clear_of(self, boundary: [Vec]) -> Bool {
  @strokes.all(stroke => {
    reach = length(stroke) + shore_clearance
    boundary.all(shore => {
      (shore - stroke[0]).length_squared() > reach * reach
        or stroke.all(spot => (shore - spot).length() >= shore_clearance)
    })
  })
}

// Whether an arm is in this ink, and has these words whole at its start.
spec fn Print.says(self, ink: Ink, words: Str) -> Bool {
  @ink == ink and @words == words and @text.starts_with(words)
}

// A strong swell narrows an arm, so its letters are made shorter until they fit. Returns none if
// they'd be too short to read.
fn Print.fitted(ink: Ink, track: Curve, words: Text, river: Course) -> Print? {
  claim if succeeds and result is some(print) { print.is_clear_of(river.boundary) }
  claim if succeeds and result is some(print) { print.says(ink, words) }

  text = padded(words, length(baseline(track)))
  for percent in [100, 96, 92, 88, 84, 80, 76, 72] {
    print = Print.along(ink, track, words, text, F64(percent) / 100.0)
    if print.is_clear_of(river.boundary) { return print }
  }

  none
}

fn has_tail_or_accent(phrase: Str) -> Bool {
  spell(phrase).any(word => word.any(glyph => glyph.overhang() != (0.0, 0.0)))
}

// Fills an arm with the opening, and with phrases that it takes from the stock. The narrowest arms
// have to do without any that have a tail or an accent. If nothing fits, the arm says `spare`.
fn Print.of(
  ink: Ink,
  track: Curve,
  opening: Str?,
  edit stock: List<Text>,
  spare: Str,
  river: Course,
) -> Print {
  claim if succeeds { result.is_clear_of(river.boundary) }

  room = length(baseline(track))
  first: List<Text> = if opening is some(text) { [text] } else { [] }
  for is_narrow in [false, true] {
    phrases = choose_phrases(
      first.filter(phrase => not (is_narrow and has_tail_or_accent(phrase))),
      stock.filter(phrase => not (is_narrow and has_tail_or_accent(phrase))),
      room,
    )
    words: Text = if phrases.is_empty() { spare } else { phrases.join(" * ") }
    print = Print.fitted(ink, track, words, river) else continue
    stock.retain(phrase => not phrases.has(phrase))
    return print
  }

  panic("plain capitals fit any arm")
}

fn has_room(track: Curve, words: Str) -> Bool {
  tightest * text_width(words) <= length(baseline(track))
}

// Fills an arm with all of a script's line, or refuses it.
fn Print.written(ink: Ink, track: Curve, line: Line, river: Course) -> Print {
  claim if succeeds { result.is_clear_of(river.boundary) }
  claim if succeeds { result.says(ink, line.words) }

  if not has_room(track, line.words) { fail line.too_long() }
  Print.fitted(ink, track, line.words, river) else fail line.too_tall()
}

fn baseline(track: [Vec]) -> Curve {
  List.filled_by(track.size - 1, i => {
    track[i] + (track[i + 1] - track[i]).normalize_or_zero().perpendicular() * (cap_height / 2.0)
  })
}

fn arm(lobe: Lobe, part: Part, swell: Swell, lead: F64 = 0.0) -> Curve {
  eddy = lobe.eddy()
  swell.carry(if part == :excuse { eddy.outer_arm(lead) } else { eddy.inner_arm(lead) })
}

// The boasts move an eddy, and the swell then stretches its arms differently. The second eddy's can
// lose up to a tenth of their length, which is more than tighter setting makes up. So an arm starts
// sooner if it lacks room for a line that the seed could have chosen for it, under other boasts.
fn arm_for(line: Line, quarrel: Quarrel, ink: Ink, lobe: Lobe, swell: Swell) -> Curve {
  part = line.place.part
  usual = arm(lobe, part, swell)
  if has_room(usual, line.words) { return usual }

  // The tenth of a millimetre allows for an arm that's longest between two of these lobes.
  needed = text_width(line.words) - 0.1
  could_be_saved = lobe.round.possible_lobes()
      .any(other => needed <= length(baseline(arm(other, part, swell))))
    and is_from_stock(quarrel, ink, line)
  if could_be_saved { arm(lobe, part, swell, extra_lead) } else { usual }
}

spec fn keeps_to(script: Script, place: Place, ink: Ink, print: Print) -> Bool {
  if script.line_for(place) is some(line) { print.says(ink, line.words) } else { true }
}

pub fn small_print(quarrel: Quarrel, river: Course, edit rng: Rng) -> List<Print> {
  claim if succeeds {
    every print in result { print.is_clear_of(river.boundary) }
  }

  // Each line that the script has for an arm is there, in the right ink.
  claim if succeeds {
    result.size == 2 * river.lobes.size and every index, lobe in river.lobes {
      keeps_to(quarrel.script, Place { part: :excuse, index }, lobe.round.ink, result[2 * index])
        and keeps_to(
          quarrel.script,
          Place { part: :heckle, index },
          lobe.round.ink.rival(),
          result[2 * index + 1],
        )
    }
  }

  var excuses = deal_excuses(edit rng, quarrel), heckles = deal_heckles(edit rng, quarrel)
  var prints = List<Print>()
  for index, lobe in river.lobes {
    for part in [Part.excuse, Part.heckle] {
      place = Place { part, index }
      is_own = part == :excuse
      ink = if is_own { lobe.round.ink } else { lobe.round.ink.rival() }
      if quarrel.script.line_for(place) is some(line) {
        track = arm_for(line, quarrel, ink, lobe, river.swell)
        prints.push(Print.written(ink, track, line, river))
      } else {
        track = arm(lobe, part, river.swell)
        opening = if is_own { footnote(quarrel, index) } else { none }
        edit stocks = if is_own { excuses } else { heckles }
        spare = last_resort(quarrel.script, place)
        prints.push(Print.of(ink, track, opening, edit stocks.of(ink), spare, river))
      }
    }
  }

  prints
}
