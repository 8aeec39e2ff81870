// Fits the small print, the script's or the seed's, into the arms of the eddies.
import random { Rng }
import ./alphabet { spell }
import ./bragging { Quarrel }
import ./course { Course }
import ./disclaimers { Stock, footnote, last_resort }
import ./geometry { Curve, Vec, length }
import ./phrase_choice { choose_phrases }
import ./place { Arm, arms }
import ./rescue { track_for }
import ./script { Line, Script }
import ./single_stroke { curved_line, has_room, room_along, text_width }

// A stroke that came nearer to the boundary would touch the band of lines along it.
const shore_clearance = 1.45

// `text` is the words, and then the diamonds that fill the arm. `track` is the line that the
// middles of the letters follow, and `squash` is the share of their full height that they have.
pub data Print {
  arm: Arm,
  words: Text,
  text: Text,
  track: Curve,
  squash: F64,
  strokes: List<Curve>,
}

// Fills the rest of the room with diamonds.
fn padded(words: Str, room: F64) -> Text {
  claim if succeeds { result.starts_with(words) }

  var text: Text = words
  while text_width(text + " *") <= room { text += " *" }
  text
}

fn Print.is_clear_of(self, boundary: [Vec]) -> Bool {
  @strokes.all(stroke => {
    reach = length(stroke) + shore_clearance
    boundary.all(shore => {
      (shore - stroke[0]).length_squared() > reach * reach
        or stroke.all(spot => (shore - spot).length() >= shore_clearance)
    })
  })
}

// Whether a print is for this arm, and has these words whole at its start.
spec fn Print.says(self, arm: Arm, words: Str) -> Bool {
  @arm == arm and @words == words and @text.starts_with(words)
}

// Fills an arm with words, whoever chose them. A strong swell narrows an arm, so its letters are
// made shorter until they fit. Returns none if they'd be too short to read.
fn Print.from_any_words(arm: Arm, track: Curve, words: Text, river: Course) -> Print? {
  claim if succeeds and result is some(print) { print.is_clear_of(river.boundary) }
  claim if succeeds and result is some(print) { print.says(arm, words) }

  text = padded(words, room_along(track))
  for percent in [100, 96, 92, 88, 84, 80, 76, 72] {
    squash = F64(percent) / 100.0
    print = Print { arm, words, text, track, squash, strokes: curved_line(text, track, squash) }
    if print.is_clear_of(river.boundary) { return print }
  }

  none
}

fn has_tail_or_accent(phrase: Str) -> Bool {
  spell(phrase).any(word => word.any(glyph => glyph.overhang() != (0.0, 0.0)))
}

// Fills an arm with the opening, and with phrases that it takes from the stock. The narrowest arms
// have to do without any that have a tail or an accent. If nothing fits, the arm says `spare`.
fn Print.from_seed(
  arm: Arm,
  track: Curve,
  opening: Str?,
  edit stock: List<Text>,
  spare: Str,
  river: Course,
) -> Print {
  claim if succeeds { result.is_clear_of(river.boundary) }
  claim if succeeds { result.arm == arm }

  room = room_along(track)
  first: List<Text> = if opening is some(text) { [text] } else { [] }
  for is_narrow in [false, true] {
    phrases = choose_phrases(
      first.filter(phrase => not (is_narrow and has_tail_or_accent(phrase))),
      stock.filter(phrase => not (is_narrow and has_tail_or_accent(phrase))),
      room,
    )
    words: Text = if phrases.is_empty() { spare } else { phrases.join(" * ") }
    print = Print.from_any_words(arm, track, words, river) else continue
    stock.retain(phrase => not phrases.has(phrase))
    return print
  }

  panic("plain capitals fit any arm")
}

// Fills an arm with all of a script's line, or refuses it.
fn Print.from_script(arm: Arm, track: Curve, line: Line, river: Course) -> Print {
  claim if succeeds { result.is_clear_of(river.boundary) }
  claim if succeeds { result.says(arm, line.words) }

  if not has_room(track, line.words) { fail line.too_long() }
  Print.from_any_words(arm, track, line.words, river) else fail line.too_tall()
}

spec fn Print.keeps_to(self, script: Script) -> Bool {
  if script.line_for(:arm(@arm)) is some(line) { @says(@arm, line.words) } else { true }
}

// An excuse is in the boaster's ink, and a heckle is in its rival's.
spec fn Print.has_right_ink(self) -> Bool {
  (@arm.ink() == @arm.round.ink) == (@arm.remark == :excuse)
}

// Fills an arm with the script's line for it, or with the seed's words if there's none.
fn fill(arm: Arm, quarrel: Quarrel, edit stock: Stock, river: Course) -> Print {
  claim if succeeds { result.is_clear_of(river.boundary) }
  claim if succeeds { result.arm == arm and result.keeps_to(quarrel.script) }

  if quarrel.script.line_for(:arm(arm)) is some(line) {
    return Print.from_script(arm, track_for(line.words, arm, quarrel, river), line, river)
  }

  track = river.swell.track(arm.coil(river))
  edit pile = stock.pile(arm.remark, arm.ink())
  spare = last_resort(quarrel.script, arm)
  Print.from_seed(arm, track, footnote(quarrel, arm), edit pile, spare, river)
}

pub fn small_print(quarrel: Quarrel, river: Course, edit rng: Rng) -> List<Print> {
  claim if succeeds {
    every print in result { print.is_clear_of(river.boundary) }
  }

  // Each arm has one print, and they're in order downstream.
  claim if succeeds { result.map(print => print.arm) == arms }

  // Each line that the script has for an arm is there, in the right ink.
  claim if succeeds {
    every print in result { print.keeps_to(quarrel.script) and print.has_right_ink() }
  }

  var stock = Stock.deal(edit rng, quarrel), prints = List<Print>()
  for arm in arms { prints.push(fill(arm, quarrel, edit stock, river)) }
  prints
}
