import math
import /test/invent
import /test/layout_rules { check_small_print }
import /test/order { Order }
import /test/samples { fibs_script, repertoire }
import ./course { Swell }
import ./geometry { whole }
import ./layout { Layout }
import ./place { Place }
import ./plan { Plan }
import ./plot { Ink }
import ./script { BadLine, Script }

// The print in the arm that a script calls by this key.
fn print_at(plan: Plan, key: Str) -> Print {
  plan.prints.first_where(print => Place.arm(print.arm).key() == key)
    else panic("an arm has no print")
}

fn expect_rules(plan: Plan) {
  expect check_small_print(plan.layout.course, plan.prints) succeeds
}

// The same swell, as high, short and tilted as a seed can make it.
fn strongest(swell: Swell) -> Swell {
  Swell { ..swell, height: 7.5, wavelength: 165.0, tilt: 0.07.copysign(swell.tilt) }
}

// A seed's quarrel, its swell at its strongest, and the generator for the choices that follow.
fn storm(seed: Int) -> (Quarrel, Swell, Rng) {
  var (quarrel, rng) = Order { seed }.begin()
  swell = strongest(Swell.choose(edit rng))
  (quarrel, swell, rng)
}

test "a boast's footnote opens its own arm of its eddy" {
  print = print_at(Order { black_sells: "fish" }.plan(), "excuse 3")
  expect print.arm.ink() == :black and print.text.starts_with("IN BUTTER")
}

test "both arms of every eddy have words that fit, clear of the shore, and none twice" (seed: Int) {
  set_time_limit(120s)
  plan = Order { seed }.plan()
  expect_rules(plan)
  expect plan.prints.all(print => text_width(print.text) <= room_along(print.track))
}

test "commas and last letters keep off the shore where the swell narrows an arm" {
  expect_rules(Order { seed: each(146, 278, 405, 1712, 2996) }.plan())
}

test "the accents in a shop's own words keep off the shore" {
  expect_rules(invent.shops(each(23, 1466, 1588)).plan())
}

test "accents keep off the shore in an arm that's too narrow for the shortest letters" {
  expect_rules(Order { seed: 1297, black: "ÅÇÅÇ", black_sells: "ÅÅÅÅ", brown: "ÇÅÇÅ" }.plan())
}

test "every arm finds something to say in the strongest swell" (seed: Int) {
  set_time_limit(120s)
  (quarrel, swell, _) = storm(seed)
  river = Layout.of(quarrel, swell).course
  for arm in arms {
    // Each phrase nearly fills the arm, so that its letters are tried all the way along.
    track = swell.track(arm.coil(river))
    var stock =
      ["Ç", "W"].map(letter => { letter.repeat(whole(room_along(track) / text_width(letter))) })

    expect Print.from_seed(arm, track, none, edit stock, "", river).text.char_count() > 8
    expect stock.size == 1
  }
}

expect repertoire.char_list().filter(c => has_tail_or_accent("{c}")) == ['Q', ',', '$']
expect ["OH, DRY UP", "LIQUID", "THÉ", "ÇA"].all(phrase => has_tail_or_accent(phrase))

test "an arm that I write has my words in its ink, and then only diamonds" {
  plan = Order { seed: 14, script: "heckle 6: Says who?\nexcuse 2: 5*  * ça *" }.plan()
  (heckle, excuse) = (print_at(plan, "heckle 6"), print_at(plan, "excuse 2"))
  expect heckle.arm.ink() == :black and heckle.words == "SAYS WHO?"
  expect excuse.arm.ink() == :brown and excuse.words == "5* * ÇA *"
  for print in [heckle, excuse] {
    expect print.text == print.words + " *".repeat((print.text.size - print.words.size) / 2)
    room = room_along(print.track)
    expect text_width(print.text) <= room < text_width(print.text + " *")
  }

  expect_rules(plan)
}

test "an arm takes as much as fits a twentieth tighter, and refuses a letter more" {
  key = each("heckle 1", "heckle 2", "excuse 6")
  letter = each("H", "I")
  room = room_along(print_at(Order { seed: 14 }.plan(), key).track)
  most = letter.repeat(whole(room / (0.95 * text_width(letter))))
  expect print_at(Order { seed: 14, script: "{key}: {most}" }.plan(), key).text == most
  expect Order { seed: 14, script: "\n{key}: {most}{letter}" }.plan() fails BadLine {
    number: 2,
    problem: :too_long(_),
  }
}

test "my accents are refused, and not dropped, in an arm that's too narrow for them" {
  (quarrel, swell, _) = storm(1297)
  river = Layout.of(quarrel, swell).course
  var refused = 0
  for arm in arms.filter(arm => arm.remark == :excuse) {
    track = swell.track(arm.coil(river))
    words = "ÅÇ".repeat(whole(room_along(track) / text_width("ÅÇ")))
    line = Script.parse("excuse 1: {words}").lines[0]
    print = Print.from_script(arm, track, line, river) catch BadLine(bad) {
      expect bad == line.too_tall()
      refused += 1
      continue
    }

    expect print.words == words and print.squash > 0.7
  }

  expect refused > 0
}

// How many arms of a sheet have some words in them.
fn mentions(words: Str, seed: Int, file: Str) -> Int {
  Order { seed, script: file }.plan().prints.count(print => print.words.contains(words))
}

test "the seed drops its footnote to a boast that I replace, and writes none for mine" {
  expect mentions("BUT NOT BREAD", 14, "boast 4: Never blunt") == 1
  expect mentions("BUT NOT BREAD", 14, "boast 3: Never blunt") == 0
  expect mentions("IT IS A WORD NOW", 14, "boast 1: Bester") == 1
}

test "the seed doesn't repeat a phrase or a footnote that I use, upstream or down" {
  phrase = each("SAYS WHO?", "BUT NOT BREAD", "DRIVEL")
  expect mentions(phrase, 14, "") == 1
  expect mentions(phrase, 14, "{each("excuse 2", "heckle 5")}: Oh*{phrase}") == 1
  expect mentions(phrase, 14, "boast 5: {phrase}") == 0
  expect mentions(phrase, 14, "excuse 2: {phrase}\nheckle 5: {phrase}") == 2
}

test "a phrase is the same however it's typed, and even if a name puts a diamond in it" {
  (name, typed) = each(("René's", "rene\u{301}’s"), ("Rene\u{301}’s", "rené's"), ("A*B", "b"))
  for (said, left) in [("nobody", 1), (typed, 0)] {
    order = Order { seed: 7, black: name, brown: name, script: "excuse 5: {said} owes us money" }
    var (quarrel, rng) = order.begin()
    var stock = Stock.deal(edit rng, quarrel)
    heckles = Ink.all.flat_map(ink => copy stock.pile(:heckle, ink))
    expect heckles.count(phrase => phrase.ends_with("OWES US MONEY")) == left
  }
}

test "the seed finds something new to say when I've used all of its short phrases" {
  plan = Order { seed: 14, script: fibs_script }.plan()
  expect print_at(plan, "heckle 1").words == "FIB NO. 7"
  expect_rules(plan)
}

test "the smallest arm has room for DOWNHILL ONLY in the strongest swell, wherever that falls" {
  lobe = course.Lobe { round: :first, top: course.first_lobe_top, bottom: 80.0 }
  for step in 0..64 {
    phase = math.tau * F64(step) / 64.0
    for tilt in [-1.0, 1.0] {
      swell = strongest(Swell { ..course.still_water, phase, drift: 0.011, tilt })
      track = swell.track(lobe.eddy().coil(:inner))
      expect text_width("DOWNHILL ONLY") + 1.0 < room_along(track)
    }
  }
}

// The course in which one lobe has all the spare room. Those after it are as low as they can be,
// and those before it as high.
fn lopsided(roomy: Int, swell: Swell) -> Course {
  rounds = course.Round.all
  spare =
    course.last_lobe_bottom - course.first_lobe_top - rounds.sum(round => round.least_height())
  var lobes = List<course.Lobe>(), top = course.first_lobe_top
  for i, round in rounds {
    bottom = top + round.least_height() + if i == roomy { spare } else { 0.0 }
    lobes.push(course.Lobe { round, top, bottom })
    top = bottom
  }

  Course.of(lobes, swell)
}

// Saves the seed's small print with every eddy at one end of its range, in the strongest swell, and
// gives it back with them at the other.
fn expect_taken_after_move(seed: Int, is_raised: Bool) {
  var (quarrel, swell, rng) = storm(seed)
  (before, after) = if is_raised { (0, 5) } else { (5, 0) }
  saved = small_print(quarrel, lopsided(before, swell), edit rng)
  var lines = saved.map(print => "{Place.arm(print.arm).key()}: {print.words}")
  river = lopsided(after, swell)
  loop {
    script = Script.parse(lines.join("\n"))
    prints = small_print(Quarrel { ..quarrel, script }, river, edit rng) catch BadLine(bad) {
      expect bad.problem is :too_tall(_) and has_tail_or_accent(saved[bad.number - 1].words)
      lines[bad.number - 1] = ""
      continue
    }

    for i, line in lines { expect line.is_empty() or prints[i].words == saved[i].words }
    expect check_small_print(river, prints, script) succeeds
    return
  }
}

test "what the seed says in an arm is never too long for it, however far its eddy moves" (
  seed: Int,
  is_raised: Bool,
) {
  set_time_limit(300s)
  expect_taken_after_move(seed, is_raised)
}

test "an arm that starts sooner keeps off the shore, even where it's narrowest" {
  set_time_limit(300s)
  (seed, is_raised) = each((2, true), (58, false), (314, false), (2101, true))
  expect_taken_after_move(seed, is_raised)
}
