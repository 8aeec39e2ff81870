import /test/invent
import /test/order { Order }
import /test/samples { hill_script, mother_script }
import /test/script_rules { ScriptFault, check_edits, check_plan, check_words, may_refuse }
import ./place { Arm }
import ./script { BadLine }

test "any script is shown, reported and drawn again from its words, or is blamed" (seed: Int) {
  set_time_limit(300s)
  order = invent.script(seed)
  plan = order.plan() catch BadLine(bad) {
    expect may_refuse(order, bad)
    return
  }

  expect check_plan(order, plan) succeeds
}

test "the words of shops with diamonds, colons and odd apostrophes give the same sheet again" {
  odd = each("5*", "* a *", "x: y", "Bob’s", "e\u{301}clair", "Straße", "wow!")
  order = Order { seed: each(7, 14), black: odd, brown: "{odd} 2", black_sells: odd }
  expect check_words(order, order.plan()) succeeds
}

test "there's room for six long boasts, two cries and DOWNHILL ONLY in every arm" {
  set_time_limit(300s)
  order = Order { seed: each(1, 1297), script: hill_script }
  expect check_plan(order, order.plan()) succeeds
}

test "any seed's saved small print is taken word for word, whatever boasts I edit" (seed: Int) {
  set_time_limit(300s)
  expect check_edits(seed) succeeds
}

test "the same holds where the swell stretches the second eddy most" {
  set_time_limit(300s)
  expect check_edits(each(940, 6283, 10613, 26159, 28348)) succeeds
}

test "a line end in a name or the goods doesn't break a line of the words" {
  odd = "a{each("\n", "\r", "\u{b}", "\u{c}", "\u{85}", "\u{2028}", "\u{2029}")}b"
  order = Order { black: odd, brown: "{odd} 2", black_sells: odd }
  expect check_words(order, order.plan()) succeeds
}

test "an arm that starts sooner for the seed's saved line keeps the rules" {
  order = Order { seed: 10613, script: mother_script }
  expect check_plan(order, order.plan()) succeeds
}

test "the rules let no other arm start sooner" {
  // The first is the seed's phrase, but has room, and the second lacks room, but isn't the seed's.
  words = each("HA", "HERE THEIR MOTHER SHOPS")
  var plan = Order { seed: 10613, script: mother_script }.plan()
  heckle = Arm { round: :second, remark: :heckle }
  edit print = plan.prints.first_where(found => found.arm == heckle) else panic("it has a print")
  (print.words, print.text) = (words, words)
  expect check_words(Order { seed: 10613 }, plan) fails ScriptFault.words_misreported
}
