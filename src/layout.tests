import random
import /test/layout_rules { check_layout }
import /test/order { Order }
import ./bragging { Wish }
import ./script { BadLine, Script }

fn lay_out(seed: Int, black: Wish, brown: Wish, file: Str = "") -> Layout {
  var rng = random.new(seed)
  quarrel = Quarrel.choose(edit rng, black, brown, Script.parse(file))
  Layout.of(quarrel, Swell.choose(edit rng))
}

fn expect_rules(laid_out: Layout) { expect check_layout(laid_out) succeeds }

test "any seed's quarrel is laid out by the rules" (seed: Int) {
  set_time_limit(120s)
  expect_rules(lay_out(seed, Wish {}, Wish {}))
}

test "any words are laid out by the rules, or are refused only when they're long" (
  seed: Int,
  sizes: [u8; 4],
  letter: u8,
) {
  set_time_limit(120s)
  word = ["W", "I", "WM ", "I ", "QUEUE "][Int(letter) % 5].repeat(70)
  texts = sizes.map(size => word[..1 + Int(size) % 70])
  laid_out = lay_out(
    seed,
    Wish { name: texts[0], goods: texts[1] },
    Wish { name: texts[2], goods: texts[3] },
  ) catch Refusal(refusal) {
    blamed = match refusal {
      :name_too_long(ink) => texts[2 * Int(ink)]
      :goods_too_long(ink) => texts[2 * Int(ink) + 1]
    }

    expect blamed.size > 14
    return
  }

  expect_rules(laid_out)
}

test "a sign breaks where its two lines are most even" {
  expect blocks(boast_slot(4), spell("A LIVING LEGEND")).map(block => block.lines)
    == [[spell("A LIVING LEGEND")], [spell("A LIVING"), spell("LEGEND")]]
}

test "no other break would let a sign be taller" (sizes: List<u8>) {
  words = spell(sizes.first_items(9).map(size => "IWASHERE"[..1 + Int(size) % 8]).join(" "))
  if words.size < 2 { return }
  slot = boast_slot(0)
  chosen = blocks(slot, words)[1]
  for split in 1..words.size {
    other = Block.of(slot, [copy words[..split], copy words[split..]])
    expect other.tallest <= chosen.tallest + 1e-9
  }
}

test "a name that fits on two lines isn't refused" {
  expect name_sign(:black, "Family Bakers and Fishmongers Brown Wholesale") succeeds
}

test "long names and goods take two lines" {
  laid_out = lay_out(
    1,
    Wish {
      name: "The Worshipful Company of Wheelwrights",
      goods: "second-hand penny farthing bicycles",
    },
    Wish { name: "X", goods: "x" },
  )
  expect laid_out.names[0].lines.size == 2 and laid_out.boasts[0].lines.size == 2
  expect_rules(laid_out)
}

test "seeds whose swell once pushed lettering toward the boundary, or a swash off the mouth" {
  expect_rules(lay_out(each(246, 496, 1166, 1642, 2008, 2884, 3052, 3576, 3882), Wish {}, Wish {}))
}

test "a boast that's too long is blamed, and not the long one beside it that fits" (seed: Int) {
  index = each(0..8)
  file =
    "boast {(index + 1) % 6 + 1}: No hill too steep for us\nboast {index + 1}: {"M".repeat(30)}"
  expect lay_out(seed, Wish {}, Wish {}, file) fails BadLine { number: 2, problem: :too_long(_) }
}

test "long goods are blamed only while a boast has them" {
  long = Wish { goods: "M".repeat(40) }
  expect lay_out(1, long, Wish {}, "boast 1: Hi") fails Refusal.goods_too_long(:brown)
  expect lay_out(1, long, Wish {}, "boast 2: Ho") fails Refusal.goods_too_long(:black)
  expect_rules(lay_out(1, long, Wish {}, "boast 1: Hi\nboast 2: Ho"))
}

test "a cry stays on one line" {
  laid_out = lay_out(1, Wish {}, Wish {}, "boast 7: All of it mine\nboast 8: All of it")
  expect laid_out.boasts[6..].all(cry => cry.lines.size == 1)
  expect_rules(laid_out)
}

// A script with the same words for each of the six boasts, and other words for both cries.
fn chorus(boast: Str, cry: Str) -> Text {
  List.filled_by(8, i => "boast {i + 1}: {if i < 6 { boast } else { cry }}").join("\n")
}

test "the accents and tails of the biggest boasts keep off the shore" {
  expect_rules(Order.scripted(each(356, 372, 554, 725, 1858, 2822, 3288)).plan().layout)
}

test "any seed keeps accents and tails off the shore, in every boast" (seed: Int, pick: u8) {
  set_time_limit(120s)
  boast = ["ÅÇ", "ÅÅÅÅÅÅÅ", "ÇÇÇÇÇÇÇ", "ÅÅÅÅÅÅ ÇÇÇÇÇÇ"][Int(pick) % 4]
  expect_rules(lay_out(seed, Wish {}, Wish {}, chorus(boast, "ÅÇ")))
}

test "boasts that each fit alone also fit together, even on two lines with accents between" (
  seed: Int,
  is_long: [Bool; 6],
) {
  set_time_limit(120s)
  long = "{"ÅÇ".repeat(8)} {"ÇÅ".repeat(8)}"
  lines = List.filled_by(6, i => if is_long[i] { "boast {i + 1}: {long}" } else { "" })
  expect_rules(lay_out(seed, Wish {}, Wish {}, lines.join("\n")))
}
