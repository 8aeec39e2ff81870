import /test/invent
import /test/layout_rules { check_layout }
import /test/order { Order }
import ./script { BadLine }

fn expect_rules(laid_out: Layout) { expect check_layout(laid_out) succeeds }

test "any seed's quarrel is laid out by the rules" (seed: Int) {
  set_time_limit(120s)
  expect_rules(Order { seed }.layout())
}

test "any words are laid out by the rules, or are refused only when they're long" (
  seed: Int,
  sizes: [u8; 4],
  letter: u8,
) {
  set_time_limit(120s)
  word = ["W", "I", "WM ", "I ", "QUEUE "][Int(letter) % 5].repeat(70)
  texts = sizes.map(size => word[..1 + Int(size) % 70])
  order = Order {
    seed,
    black: texts[0],
    black_sells: texts[1],
    brown: texts[2],
    brown_sells: texts[3],
  }

  laid_out = order.layout() catch Refusal(refusal) {
    blamed = match refusal {
      :name_too_long(ink) => texts[2 * Int(ink)]
      :goods_too_long(ink) => texts[2 * Int(ink) + 1]
    }

    expect blamed.size > 14
    return
  }

  expect_rules(laid_out)
}

test "a sign breaks where its two lines are most even" {
  expect blocks(boast_slot(4), spell("A LIVING LEGEND")).map(block => block.lines)
    == [[spell("A LIVING LEGEND")], [spell("A LIVING"), spell("LEGEND")]]
}

test "no other break would let a sign be taller" (sizes: List<u8>) {
  words = spell(sizes.first_items(9).map(size => "IWASHERE"[..1 + Int(size) % 8]).join(" "))
  if words.size < 2 { return }
  slot = boast_slot(0)
  chosen = blocks(slot, words)[1]
  for split in 1..words.size {
    other = Block.of(slot, [copy words[..split], copy words[split..]])
    expect other.tallest <= chosen.tallest + 1e-9
  }
}

test "a name that fits on two lines isn't refused" {
  expect name_sign(:black, "Family Bakers and Fishmongers Brown Wholesale") succeeds
}

test "long names and goods take two lines" {
  laid_out = Order {
    black: "The Worshipful Company of Wheelwrights",
    black_sells: "second-hand penny farthing bicycles",
    brown: "X",
    brown_sells: "x",
  }.layout()

  expect laid_out.names[0].lines.size == 2 and laid_out.boasts[0].lines.size == 2
  expect_rules(laid_out)
}

test "lettering and swashes keep clear where the swell pushes them toward the shore or the mouth" {
  expect_rules(Order { seed: each(246, 496, 1166, 1642, 2008, 2884, 3052, 3576, 3882) }.layout())
}

test "a boast that's too long is blamed, and not the long one beside it that fits" (seed: Int) {
  index = each(0..8)
  file =
    "boast {(index + 1) % 6 + 1}: No hill too steep for us\nboast {index + 1}: {"M".repeat(30)}"
  expect Order { seed, script: file }.layout() fails BadLine { number: 2, problem: :too_long(_) }
}

test "long goods are blamed only while a boast has them" {
  long = Order { black_sells: "M".repeat(40), brown_sells: "M".repeat(40) }
  expect Order { ..long, script: "boast 1: Hi" }.layout() fails Refusal.goods_too_long(:brown)
  expect Order { ..long, script: "boast 2: Ho" }.layout() fails Refusal.goods_too_long(:black)
  expect_rules(Order { ..long, script: "boast 1: Hi\nboast 2: Ho" }.layout())
}

test "goods that a shop takes from its rival are blamed on the rival" {
  long = "M".repeat(40)
  from_black = Order { black_sells: long, script: "boast 1: Hi" }
  from_brown = Order { brown_sells: long, script: "boast 2: Ho" }
  expect from_black.layout() fails Refusal.goods_too_long(:black)
  expect from_brown.layout() fails Refusal.goods_too_long(:brown)
}

test "a cry stays on one line" {
  laid_out = Order { script: "boast 7: All of it mine\nboast 8: All of it" }.layout()
  expect laid_out.boasts[6..].all(cry => cry.lines.size == 1)
  expect_rules(laid_out)
}

// A script with the same words for each of the six boasts, and other words for both cries.
fn chorus(boast: Str, cry: Str) -> Text {
  List.filled_by(8, i => "boast {i + 1}: {if i < 6 { boast } else { cry }}").join("\n")
}

test "the accents and tails of the biggest boasts keep off the shore" {
  expect_rules(invent.script(each(356, 372, 554, 725, 1858, 2822, 3288)).plan().layout)
}

test "any seed keeps accents and tails off the shore, in every boast" (seed: Int, pick: u8) {
  set_time_limit(120s)
  boast = ["ÅÇ", "ÅÅÅÅÅÅÅ", "ÇÇÇÇÇÇÇ", "ÅÅÅÅÅÅ ÇÇÇÇÇÇ"][Int(pick) % 4]
  expect_rules(Order { seed, script: chorus(boast, "ÅÇ") }.layout())
}

test "boasts that each fit alone also fit together, even on two lines with accents between" (
  seed: Int,
  is_long: [Bool; 6],
) {
  set_time_limit(120s)
  long = "{"ÅÇ".repeat(8)} {"ÇÅ".repeat(8)}"
  lines = List.filled_by(6, i => if is_long[i] { "boast {i + 1}: {long}" } else { "" })
  expect_rules(Order { seed, script: lines.join("\n") }.layout())
}
