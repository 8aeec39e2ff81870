import random
import unicode
import ./script { BadLine }

fn set(file: Str) -> List<Address> { addresses(Script.parse(file)) }

// The left, top, right and bottom of the pen's travel, to a hundredth of a millimetre.
fn Address.bounds(self) -> Text {
  spots = @strokes.flat_map(stroke => stroke)
  xs = spots.map(spot => spot.x).sorted_by(x => x)
  ys = spots.map(spot => spot.y).sorted_by(y => y)
  [xs[0], ys[0], xs[xs.size - 1], ys[ys.size - 1]].map(edge => edge.to_fixed(2)).join(" ")
}

expect set("boast 1: 12 Towpath Lane").is_empty()

test "addresses are 3 mm tall, 5 mm up, and 10 mm from their own edges, with no diamonds added" {
  // An H is 1.59 mm wide, and the small print's 0.65 mm between letters becomes 0.83 mm.
  found = set("brown address: hi\nblack address: hh")
  expect found.map(address => "{address.ink} {address.line.words} {address.bounds()}")
    == ["black HH 10.00 412.00 14.01 415.00", "brown HI 284.58 412.00 287.00 415.00"]
}

test "a dot or an accent that sticks out at the end of an address is within the margin" {
  words = each(".A.", "ÏAÏ", "!", "* A *")
  expect set("black address: {words}")[0].bounds().starts_with("10.00 ")
  expect set("brown address: {words}")[0].bounds().contains(" 287.00 ")
}

test "an address may fill the 277 mm between the margins, and no more" {
  // These are 276.996 mm and 277.025 mm wide.
  key = "{each(Ink.all)} address"
  expect set("{key}: {"H".repeat(108)}IEOOOOO").size == 1
  expect set("\n{key}: {"H".repeat(110)}IIIIIEEE") fails BadLine {
    number: 2,
    problem: :too_long(_),
  }
}

test "two addresses may come within a word's space of each other, and no nearer" {
  // A space is 2.23 mm. These leave 2.25 mm and 2.22 mm.
  (first, second) = each(("black", "brown"), ("brown", "black"))
  start = "{first} address: {"H".repeat(60)}\n\n{second} address: {"H".repeat(50)}IIIEO"
  expect set(start + "N").size == 2
  expect set(start + "O") fails BadLine { number: 3, problem: :meets_address(1) }
}

test "an address that's too long alone is blamed, and not its rival" {
  (long, short) = each(("black", "brown"), ("brown", "black"))
  expect set("{long} address: {"W".repeat(80)}\n{short} address: Here") fails BadLine {
    number: 1,
    problem: :too_long(_),
  }
}

test "the longest pair that's taken has no ink on its rival, the river or the edge" (seed: Int) {
  var rng = random.new(seed)
  characters = unicode.graphemes("AIJQWZ147&!?.,:'-+/%$£*ÅÇÏÑ  ").map(letter => "{letter}")
  share = rng.float()
  var words: List<Text> = ["I", "I"], found = List<Address>()
  loop {
    found = set("black address: {words[0]}\nbrown address: {words[1]}") catch _ { break }
    words[Int(rng.chance(share))] += rng.sample(characters, 3).join("")
  }

  spots = found.map(address => address.strokes.flat_map(stroke => stroke))
  for spot in spots[0] + spots[1] {
    expect 9.999 < spot.x < 287.001 and course.mouth_y + 1.4 < spot.y < 415.51
  }

  // Three more characters are never as wide as 15 mm, so the refusal didn't come early.
  black_end = spots[0].map(spot => spot.x).max() else panic("black has an address")
  brown_start = spots[1].map(spot => spot.x).min() else panic("brown has an address")
  expect 2.2 < brown_start - black_end < 15.0
}
