// The rules that a script and --words have to keep, for the tests in src/ and the sweep in slow/.
import random
import unicode
import /src/alphabet { spell }
import /src/disclaimers { stock_phrases }
import /src/eddy { Coil }
import /src/geometry { Vec, at, length }
import /src/place { Remark }
import /src/plan { Plan }
import /src/plot { Ink }
import /src/script { BadLine }
import ./invent
import ./layout_rules { check_layout, check_small_print, phrases }
import ./order { Order }
import ./samples { hill_script }

pub type ScriptFault =
  | words_misreported
  | line_not_shown
  | words_draw_another_sheet
  | saved_words_refused
  | saved_words_changed

fn demand(holds: Bool, fault: ScriptFault) {
  if not holds { fail fault }
}

// Whether some small print is too long for a track, even a twentieth tighter. Its capitals are
// 2.35 mm tall, with 0.65 mm after each and 1.1 mm more between words, measured along their feet.
fn lacks_room(track: [Vec], words: Str) -> Bool {
  width = spell(words).sum(word => {
    1.1 + word.sum(glyph => 0.65 + 0.0235 * (glyph.span().1 - glyph.span().0))
  })

  feet = List.filled_by(track.size - 1, i => {
    track[i] + at(0.0, 2.35 / 2.0).rotate((track[i + 1] - track[i]).normalize_or_zero())
  })

  0.95 * (width - 1.1) > length(feet)
}

// Whether the place that a line names has just its words, in the right ink. This goes by the signs,
// the arms and the addresses themselves, and not by how the plan lists them.
fn is_shown(plan: Plan, line: Str) -> Bool {
  (key, some(words)) = line.cut_text(": ") else return false
  if key.strip_suffix(" address") is some(shop) {
    return plan.addresses.any(address => address.ink.name == shop and address.line.words == words)
  }

  (part, some(digits)) = key.cut(' ') else return false
  number = digits.to_int() else return false
  boaster: Ink = if number % 2 == 1 { :black } else { :brown }
  if part == "boast" {
    shown = plan.layout.boasts[number - 1]
    return shown.ink == boaster and shown.lines.flat_map(row => row) == spell(words)
  }

  remark = Remark.from_name(part) else return false
  river = plan.layout.course
  eddy = river.lobes[number - 1].eddy()
  (ink, coil) = if part == "excuse" {
    (boaster, eddy.coil(:outer))
  } else {
    (boaster.rival(), eddy.coil(:inner))
  }

  // Only the seed's own phrases get an arm that starts sooner, and only if they need it.
  usual = river.swell.track(coil)
  stock = stock_phrases(plan.quarrel, remark, ink).flat_map(entry => phrases(entry))
  starts_sooner = lacks_room(usual, words) and phrases(words).all(phrase => stock.has(phrase))
  track = if starts_sooner {
    river.swell.track(Coil { ..coil, start: coil.start + 0.3 })
  } else {
    usual
  }

  plan.prints.any(print => {
    print.arm.ink() == ink
      and print.track == track
      and print.text.strip_prefix(words) is some(rest)
      and rest.replace(" *", "") == ""
  })
}

// `plan` is the order's, whose script has nothing but lines like "boast 3: Words".
pub fn check_words(order: Order, plan: Plan) {
  transcript = plan.transcript()
  lines = transcript.lines()[1..]
  count = 20 + order.script.count(" address: ")
  demand(lines.size == count and lines.all(line => is_shown(plan, line)), :words_misreported)
  for line in order.script.lines() {
    demand(lines.any(shown => unicode.upper(shown) == unicode.upper(line)), :line_not_shown)
  }

  again = Order { ..order, script: transcript }.plan()
  is_same = again.layout == plan.layout
    and again.prints == plan.prints
    and again.addresses.map(address => (address.ink, address.strokes))
      == plan.addresses.map(address => (address.ink, address.strokes))
  demand(is_same and again.title() == plan.title(), :words_draw_another_sheet)
}

pub fn check_plan(order: Order, plan: Plan) {
  check_layout(plan.layout)
  check_small_print(plan.layout.course, plan.prints, plan.quarrel.script)
  check_words(order, plan)
}

// A line may be refused only if it's long, and has no promise of room.
pub fn may_refuse(order: Order, bad: BadLine) -> Bool {
  words = order.script.lines()[bad.number - 1].cut(':').1
  order.script != hill_script and words is some(said) and said.char_count() > 10
}

// Saves the small print that the seed chooses, with its own boasts or with others, and gives it
// back with some boasts edited. Every arm has to say the same, unless it's too narrow for a tail.
pub fn check_edits(seed: Int) {
  var rng = random.new(seed ^ 0xed17)
  first = if rng.chance(0.5) { Order { seed } } else { invent.edits(Order { seed }, "", edit rng) }
  saved = first.plan()
  edited = invent.edits(first, saved.transcript(), edit rng)
  again = edited.plan() catch BadLine(bad) {
    :too_tall(place) = bad.problem else fail ScriptFault.saved_words_refused
    words = saved.words_at(place) else fail ScriptFault.saved_words_refused
    demand(words.bytes.any(byte => byte is ',' | 'Q'), :saved_words_refused)
    return
  }

  is_same = again.prints.map(print => print.words) == saved.prints.map(print => print.words)
  demand(is_same, :saved_words_changed)
  check_small_print(again.layout.course, again.prints, again.quarrel.script)
}
