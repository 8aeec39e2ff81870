// Makes up orders from a seed, for the tests in src/ and the sweeps in slow/.
import random { Rng }
import /src/place { places }
import ./order { Order }

// Wide and narrow words, with tails, accents, digits and punctuation.
const vocabulary = `I ill WWW Mammoth quay jigsaws fish pies & Co. Ltd, 24/7 £5 $9.99 100% No:1 A+ why? wow! O'Hara L'Avenue x-ray crème brûlée façade garçon Åse piñata über Élysée Zürich 368 wheelbarrows TV`

// An order in which the seed also makes up names and goods, some of them too long.
pub fn shops(seed: Int) -> Order {
  var rng = random.new(~seed)
  words = vocabulary.words().list()
  texts: List<Text?> = List.filled_by(4, _ => {
    count = rng.below(9)
    if count == 0 { none } else { rng.sample(words, count).join(" ") }
  })

  Order { seed, black: texts[0], black_sells: texts[1], brown: texts[2], brown_sells: texts[3] }
}

// Narrow words that leave the letters at their tallest, with the longest tails and accents.
const odd_words = `I Å Ç ÅÇ Q, Ï . ' * WÔW ÇA ÑÇ Î`

// An order with a script for some of the places, which now and then is too long.
pub fn script(seed: Int) -> Order {
  var rng = random.new(seed ^ 0x5c)
  words = (if rng.chance(0.5) { odd_words } else { vocabulary }).replace("!", "")
    .words()
    .map(word => "{word}")
  share = rng.float()
  wordiness = 1 + rng.below(8)
  var lines = ""
  for place in places {
    if not rng.chance(share) { continue }
    most = if place is :boast(_) and not place.is_cry() { wordiness } else { 1 + wordiness / 5 }
    said = rng.sample(words, 1 + rng.below(most)).join(" ")
    lines.add("{place.key()}: {if said == "*" { "I *" } else { said }}\n")
  }

  Order { seed, script: lines }
}

// These fit anywhere, and make a lobe as short or as tall as can be.
const boasts_of_all_heights: List<Text> = [
  "I",
  "Åç",
  "Tour winners",
  "No hill too steep for us",
  "Quality always comes first here",
  "ÅÇÅÇÅÇÅÇ ÇÅÇÅÇÅÇÅ",
]

const cries: List<Text> = ["I", "Us", "All mine"]

// The same order, with a script that has new words for some of the boasts and cries, and `saved`'s
// lines for the rest.
pub fn edits(order: Order, saved: Str, edit rng: Rng) -> Order {
  var lines = saved.lines().map(line => "{line}")
  for index in rng.sample(List.filled_by(8, i => i), 1 + rng.below(8)) {
    key = "boast {index + 1}:"
    lines.retain(line => not line.starts_with(key))
    lines.push("{key} {rng.sample(if index < 6 { boasts_of_all_heights } else { cries }, 1)[0]}")
  }

  Order { ..order, script: lines.join("\n") }
}
