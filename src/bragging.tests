import unicode
import ./alphabet { spell }

fn quarrel(seed: Int, black: Wish, brown: Wish) -> Quarrel {
  var rng = random.new(seed)
  Quarrel.choose(edit rng, black, brown)
}

test "fishmongers open as the spec says, whatever the seed" (seed: Int) {
  expect quarrel(seed, Wish { goods: "fish" }, Wish {}).boasts[..3]
    == ["FRESH FISH", "FRESHER FISH", "STILL SWIMMING"]
}

test "each shop boasts of its own goods, under its own name" (seed: Int) {
  chosen =
    quarrel(seed, Wish { name: "Al's", goods: "tyres" }, Wish { name: " Bo ", goods: "fish" })
  expect chosen.black.name == "AL'S" and chosen.brown.name == "BO"
  expect chosen.boasts[0].ends_with(" TYRES") and chosen.boasts[1].ends_with(" FISH")
  expect not chosen.boasts.has("STILL SWIMMING")
}

test "a shop whose goods aren't given sells the same as its rival" (seed: Int) {
  expect quarrel(seed, Wish {}, Wish { goods: "kites" }).black.goods == "KITES"
}

test "the seed alone makes two different shops, and eight boasts that can be painted" (seed: Int) {
  chosen = quarrel(seed, Wish {}, Wish {})
  expect chosen.black.name != chosen.brown.name and chosen.boasts.size == 8
  for text in chosen.boasts + [chosen.black.name, chosen.brown.name] {
    expect not spell(text).is_empty()
  }
}

test "the seed doesn't give Pike & Sons a rival of the same name" {
  expect quarrel(32, Wish { name: "Pike & Sons" }, Wish {}).brown.name != "PIKE & SONS"
}

test "a name that's given is kept, and the seed never copies it" (seed: Int, ink: Ink, like: Ink) {
  usual = quarrel(seed, Wish {}, Wish {}).shop(like).name
  wish = Wish { name: unicode.lower(usual).replace("'", each("'", "’")) }
  chosen = if ink == :black { quarrel(seed, wish, Wish {}) } else { quarrel(seed, Wish {}, wish) }
  expect spell(chosen.shop(ink).name) == spell(usual)
  expect spell(chosen.shop(ink.rival()).name) != spell(usual)
}

test "seeds 14 and 7 keep their words" {
  brook = quarrel(14, Wish {}, Wish {})
  expect brook.black.name == "THE BROOK SISTERS"
  expect brook.boasts[4..6] == ["SIMPLY THE BEST", "BESTER"]

  bob = Wish { name: "Bob's 80 Broad Road Bazaar", goods: "doorknobs" }
  digits = quarrel(7, bob, Wish { name: "Dora's 690 Quay Parade Depot" })
  expect digits.boasts[0] == "NICE DOORKNOBS"
}

test "a script replaces its own boasts, and changes nothing else that the seed chooses" (
  seed: Int,
  is_written: [Bool; 8],
) {
  lines = List.filled_by(8, i => if is_written[i] { "boast {i + 1}: Mine {i}" } else { "" })
  var plain_rng = random.new(seed), rng = random.new(seed)
  plain = Quarrel.choose(edit plain_rng, Wish {}, Wish {})
  chosen = Quarrel.choose(edit rng, Wish {}, Wish {}, Script.parse(lines.join("\n")))
  expect chosen.black == plain.black and chosen.brown == plain.brown
  for i, boast in chosen.boasts {
    expect boast == if is_written[i] { "MINE {i}" } else { plain.boasts[i] }
  }

  // The course is chosen next.
  expect rng.float() == plain_rng.float()
}
