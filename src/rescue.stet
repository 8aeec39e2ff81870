// Makes room for small print that was saved from --words, and given back with other boasts.
//
// The boasts move an eddy, and the swell then stretches its arms differently. The second eddy's can
// lose up to a tenth of their length, which is more than tighter setting makes up. So an arm starts
// sooner if it lacks room for a line that the seed could have chosen for it, under other boasts.
import ./bragging { Quarrel }
import ./course { Course, Lobe, Round, Swell, first_lobe_top, last_lobe_bottom }
import ./disclaimers { stock_phrases }
import ./eddy { Coil }
import ./geometry { Curve, mix }
import ./place { Arm }
import ./script { phrases }
import ./single_stroke { has_room, room_along, text_width }

// The angle by which such an arm starts sooner. It gains about 5 mm.
const head_start = 0.3

// A lobe is tried at this many steps down its range, which makes each about a millimetre.
const steps = 40

// An arm that's longest between two steps can have this much more room, in millimetres.
const room_between_steps = 0.1

// A round's lobe as high as any boasts can put it, as low, and at each step between.
fn possible_lobes(round: Round) -> List<Lobe> {
  highest = first_lobe_top + Round.all[..Int(round)].sum(above => above.least_height())
  lowest = last_lobe_bottom - Round.all[Int(round)..].sum(below => below.least_height())
  List.filled_by(steps + 1, i => {
    top = mix(highest, lowest, F64(i) / F64(steps))
    Lobe { round, top, bottom: top + round.least_height() }
  })
}

// Whether an arm could hold some words at their usual width, with its eddy higher or lower.
fn could_fit(words: Str, arm: Arm, swell: Swell) -> Bool {
  needed = text_width(words) - room_between_steps
  possible_lobes(arm.round).any(lobe => {
    needed <= room_along(swell.track(lobe.eddy().coil(arm.remark.side)))
  })
}

// A shop's name or goods may put a diamond in one of the stock's phrases, so those are split too.
fn is_from_stock(words: Str, stock: [Text]) -> Bool {
  known = stock.flat_map(entry => phrases(entry))
  phrases(words).all(phrase => known.has(phrase))
}

// The track for a script's words in an arm: the usual one, or one that starts sooner.
pub fn track_for(words: Str, arm: Arm, quarrel: Quarrel, river: Course) -> Curve {
  coil = arm.coil(river)
  usual = river.swell.track(coil)
  if has_room(usual, words) { return usual }

  could_be_saved = could_fit(words, arm, river.swell)
    and is_from_stock(words, stock_phrases(quarrel, arm.remark, arm.ink()))
  if not could_be_saved { return usual }
  river.swell.track(Coil { ..coil, start: coil.start + head_start })
}
