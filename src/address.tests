import ./script { BadLine }

fn set(file: Str) -> List<Address> { addresses(Script.parse(file)) }

// The left, top, right and bottom of the pen's travel, to a hundredth of a millimetre.
fn Address.bounds(self) -> Text {
  spots = @strokes.flat_map(stroke => stroke)
  xs = spots.map(spot => spot.x).sorted_by(x => x)
  ys = spots.map(spot => spot.y).sorted_by(y => y)
  [xs[0], ys[0], xs[xs.size - 1], ys[ys.size - 1]].map(edge => edge.to_fixed(2)).join(" ")
}

expect set("boast 1: 12 Towpath Lane").is_empty()

test "addresses are 3 mm tall, 5 mm up, and 10 mm from their own edges, with no diamonds added" {
  // An H is 1.59 mm wide, and the small print's 0.65 mm between letters becomes 0.83 mm.
  found = set("brown address: hi\nblack address: hh")
  expect found.map(address => "{address.ink} {address.words} {address.bounds()}")
    == ["black HH 10.00 412.00 14.01 415.00", "brown HI 284.58 412.00 287.00 415.00"]
}

test "a dot or an accent that sticks out at the end of an address is within the margin" {
  words = each(".A.", "ÏAÏ", "!", "* A *")
  expect set("black address: {words}")[0].bounds().starts_with("10.00 ")
  expect set("brown address: {words}")[0].bounds().contains(" 287.00 ")
}

test "an address may fill the 277 mm between the margins, and no more" {
  // These are 276.996 mm and 277.025 mm wide.
  key = "{each(Ink.all)} address"
  expect set("{key}: {"H".repeat(108)}IEOOOOO").size == 1
  expect set("\n{key}: {"H".repeat(110)}IIIIIEEE") fails BadLine {
    number: 2,
    problem: :too_long(_),
  }
}
