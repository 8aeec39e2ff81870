import /test/layout_rules { check_small_print }
import /test/order { Order }
import ./bragging { Wish }
import ./course { Swell }
import ./layout { Layout }

fn printed(seed: Int, black: Wish) -> (Course, List<Print>) {
  var rng = random.new(seed)
  quarrel = Quarrel.choose(edit rng, black, Wish {})
  river = Layout.of(quarrel, Swell.choose(edit rng)).course
  (river, small_print(quarrel, river, edit rng))
}

expect fullest([6.0, 5.0, 7.0, 4.5], 10.0) == [1, 3]
expect fullest([11.0], 10.0).is_empty()

test "a boast's footnote opens its own arm of its eddy" {
  prints = printed(1, Wish { goods: "fish" }).1
  expect prints[4].ink == :black and prints[4].text.starts_with("IN BUTTER")
}

test "both arms of every eddy have words that fit, clear of the shore, and none twice" (seed: Int) {
  set_time_limit(120s)
  (river, prints) = printed(seed, Wish {})
  expect check_small_print(river, prints) succeeds
  expect prints.all(print => text_width(print.text) <= length(baseline(print.track)))
}

test "commas and last letters keep off the shore where the swell narrows an arm" {
  (river, prints) = printed(each(146, 278, 405, 1712, 2996), Wish {})
  expect check_small_print(river, prints) succeeds
}

test "the accents in a shop's own words keep off the shore" {
  plan = Order.invented(each(23, 1466, 1588)).plan()
  expect check_small_print(plan.layout.course, plan.prints) succeeds
}

test "accents keep off the shore in an arm that's too narrow for the shortest letters" {
  plan = Order { seed: 1297, black: "ÅÇÅÇ", black_sells: "ÅÅÅÅ", brown: "ÇÅÇÅ" }.plan()
  expect check_small_print(plan.layout.course, plan.prints) succeeds
}

test "every arm finds something to say in the strongest swell" (seed: Int) {
  set_time_limit(120s)
  var rng = random.new(seed)
  quarrel = Quarrel.choose(edit rng, Wish {}, Wish {})
  usual = Swell.choose(edit rng)
  swell = Swell { ..usual, height: 7.5, wavelength: 165.0, tilt: 0.07.copysign(usual.tilt) }
  river = Layout.of(quarrel, swell).course
  for lobe in river.lobes {
    for arm in [lobe.eddy().outer_arm(), lobe.eddy().inner_arm()] {
      // Each phrase nearly fills the arm, so that its letters are tried all the way along.
      track = swell.carry(arm)
      var stock = ["Ç", "W"].map(letter => {
        letter.repeat(whole(length(baseline(track)) / text_width(letter)))
      })

      expect Print.of(:black, track, none, edit stock, river).text.char_count() > 8
      expect stock.size == 1
    }
  }
}

expect not has_tail_or_accent("ABCDEFGHIJKLMNOPRSTUVWXYZ 0123456789 &!?.:'-+/%£*")
expect ["OH, DRY UP", "LIQUID", "THÉ", "ÇA"].all(phrase => has_tail_or_accent(phrase))
