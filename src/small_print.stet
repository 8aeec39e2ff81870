// Fits the small print, the script's or the seed's, into the arms of the eddies.
import random { Rng }
import ./alphabet { spell }
import ./bragging { Quarrel }
import ./course { Course }
import ./disclaimers { deal_excuses, deal_heckles, footnote, last_resort }
import ./eddy { Side }
import ./geometry { Curve, Vec, length }
import ./phrase_choice { choose_phrases }
import ./plot { Ink }
import ./rescue { track_for_line }
import ./script { Line, Part, Place, Script }
import ./single_stroke { curved_line, has_room, room_along, text_width }

// A stroke that came nearer to the boundary would touch the band of lines along it.
const shore_clearance = 1.45

// `text` is the words, and then the diamonds that fill the arm. `track` is the line that the
// middles of the letters follow, and `squash` is the share of their full height that they have.
pub data Print {
  ink: Ink,
  words: Text,
  text: Text,
  track: Curve,
  squash: F64,
  strokes: List<Curve>,
}

// Fills the rest of the room with diamonds.
fn padded(words: Str, room: F64) -> Text {
  claim if succeeds { result.starts_with(words) }

  var text: Text = words
  while text_width(text + " *") <= room { text += " *" }
  text
}

fn Print.is_clear_of(self, boundary: [Vec]) -> Bool {
  @strokes.all(stroke => {
    reach = length(stroke) + shore_clearance
    boundary.all(shore => {
      (shore - stroke[0]).length_squared() > reach * reach
        or stroke.all(spot => (shore - spot).length() >= shore_clearance)
    })
  })
}

// Whether an arm is in this ink, and has these words whole at its start.
spec fn Print.says(self, ink: Ink, words: Str) -> Bool {
  @ink == ink and @words == words and @text.starts_with(words)
}

// Fills an arm with words, whoever chose them. A strong swell narrows an arm, so its letters are
// made shorter until they fit. Returns none if they'd be too short to read.
fn Print.from_any_words(ink: Ink, track: Curve, words: Text, river: Course) -> Print? {
  claim if succeeds and result is some(print) { print.is_clear_of(river.boundary) }
  claim if succeeds and result is some(print) { print.says(ink, words) }

  text = padded(words, room_along(track))
  for percent in [100, 96, 92, 88, 84, 80, 76, 72] {
    squash = F64(percent) / 100.0
    print = Print { ink, words, text, track, squash, strokes: curved_line(text, track, squash) }
    if print.is_clear_of(river.boundary) { return print }
  }

  none
}

fn has_tail_or_accent(phrase: Str) -> Bool {
  spell(phrase).any(word => word.any(glyph => glyph.overhang() != (0.0, 0.0)))
}

// Fills an arm with the opening, and with phrases that it takes from the stock. The narrowest arms
// have to do without any that have a tail or an accent. If nothing fits, the arm says `spare`.
fn Print.from_seed(
  ink: Ink,
  track: Curve,
  opening: Str?,
  edit stock: List<Text>,
  spare: Str,
  river: Course,
) -> Print {
  claim if succeeds { result.is_clear_of(river.boundary) }

  room = room_along(track)
  first: List<Text> = if opening is some(text) { [text] } else { [] }
  for is_narrow in [false, true] {
    phrases = choose_phrases(
      first.filter(phrase => not (is_narrow and has_tail_or_accent(phrase))),
      stock.filter(phrase => not (is_narrow and has_tail_or_accent(phrase))),
      room,
    )
    words: Text = if phrases.is_empty() { spare } else { phrases.join(" * ") }
    print = Print.from_any_words(ink, track, words, river) else continue
    stock.retain(phrase => not phrases.has(phrase))
    return print
  }

  panic("plain capitals fit any arm")
}

// Fills an arm with all of a script's line, or refuses it.
fn Print.from_script(ink: Ink, track: Curve, line: Line, river: Course) -> Print {
  claim if succeeds { result.is_clear_of(river.boundary) }
  claim if succeeds { result.says(ink, line.words) }

  if not has_room(track, line.words) { fail line.too_long() }
  Print.from_any_words(ink, track, line.words, river) else fail line.too_tall()
}

spec fn keeps_to(script: Script, place: Place, ink: Ink, print: Print) -> Bool {
  if script.line_for(place) is some(line) { print.says(ink, line.words) } else { true }
}

pub fn small_print(quarrel: Quarrel, river: Course, edit rng: Rng) -> List<Print> {
  claim if succeeds {
    every print in result { print.is_clear_of(river.boundary) }
  }

  // Each line that the script has for an arm is there, in the right ink.
  claim if succeeds {
    result.size == 2 * river.lobes.size and every index, lobe in river.lobes {
      keeps_to(quarrel.script, Place { part: :excuse, index }, lobe.round.ink, result[2 * index])
        and keeps_to(
          quarrel.script,
          Place { part: :heckle, index },
          lobe.round.ink.rival(),
          result[2 * index + 1],
        )
    }
  }

  var excuses = deal_excuses(edit rng, quarrel), heckles = deal_heckles(edit rng, quarrel)
  var prints = List<Print>()
  for index, lobe in river.lobes {
    for part in [Part.excuse, Part.heckle] {
      place = Place { part, index }
      is_own = part == :excuse
      ink = if is_own { lobe.round.ink } else { lobe.round.ink.rival() }
      side: Side = if is_own { :outer } else { :inner }
      if quarrel.script.line_for(place) is some(line) {
        track = track_for_line(line, quarrel, ink, lobe, side, river.swell)
        prints.push(Print.from_script(ink, track, line, river))
      } else {
        track = river.swell.track(lobe.eddy().coil(side))
        opening = if is_own { footnote(quarrel, index) } else { none }
        edit stocks = if is_own { excuses } else { heckles }
        spare = last_resort(quarrel.script, place)
        prints.push(Print.from_seed(ink, track, opening, edit stocks.of(ink), spare, river))
      }
    }
  }

  prints
}
