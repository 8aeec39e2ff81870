// Orders for drawings, and what the program should make of each.
import random { Rng }
import /src/bragging { Quarrel, Wish }
import /src/course { Swell }
import /src/drawing { draw }
import /src/layout { Layout }
import /src/place { places }
import /src/plan { Plan }
import /src/plot { Plot }
import /src/script { Script }

// The options for one drawing.
pub data Order {
  seed: Int = 1,
  black: Text? = none,
  black_sells: Text? = none,
  brown: Text? = none,
  brown_sells: Text? = none,
  script: Text = "",
}

// A script has to be given on standard input.
pub fn Order.arguments(self) -> List<Text> {
  var arguments: List<Text> = ["--seed={@seed}"]
  if @black is some(name) { arguments.push("--black={name}") }
  if @black_sells is some(goods) { arguments.push("--black-sells={goods}") }
  if @brown is some(name) { arguments.push("--brown={name}") }
  if @brown_sells is some(goods) { arguments.push("--brown-sells={goods}") }
  if not @script.is_empty() { arguments.push("--script=/dev/stdin") }
  arguments
}

// Makes the program's first random choices again. It returns the generator too, since the program
// makes its later choices with the same one.
pub fn Order.begin(self) -> (Quarrel, Rng) {
  var rng = random.new(@seed)
  quarrel = Quarrel.choose(
    edit rng,
    Wish { name: @black, goods: @black_sells },
    Wish { name: @brown, goods: @brown_sells },
    Script.parse(@script),
  )
  (quarrel, rng)
}

// This stops short of the small print, which takes longer.
pub fn Order.layout(self) -> Layout {
  var (quarrel, rng) = @begin()
  Layout.of(quarrel, Swell.choose(edit rng))
}

pub fn Order.plan(self) -> Plan {
  var (quarrel, rng) = @begin()
  Plan.of(quarrel, edit rng)
}

pub fn Order.drawing(self) -> Plot {
  var (quarrel, rng) = @begin()
  draw(Plan.of(quarrel, edit rng), edit rng)
}

// Wide and narrow words, with tails, accents, digits and punctuation.
const vocabulary = `I ill WWW Mammoth quay jigsaws fish pies & Co. Ltd, 24/7 £5 $9.99 100% No:1 A+ why? wow! O'Hara L'Avenue x-ray crème brûlée façade garçon Åse piñata über Élysée Zürich 368 wheelbarrows TV`

// An order in which the seed also makes up names and goods, some of them too long.
pub fn Order.invented(seed: Int) -> Order {
  var rng = random.new(~seed)
  words = vocabulary.words().list()
  texts: List<Text?> = List.filled_by(4, _ => {
    count = rng.below(9)
    if count == 0 { none } else { rng.sample(words, count).join(" ") }
  })

  Order { seed, black: texts[0], black_sells: texts[1], brown: texts[2], brown_sells: texts[3] }
}

// Narrow words that leave the letters at their tallest, with the longest tails and accents.
const odd_words = `I Å Ç ÅÇ Q, Ï . ' * WÔW ÇA ÑÇ Î`

// An order with a script for some of the places, which now and then is too long.
pub fn Order.scripted(seed: Int) -> Order {
  var rng = random.new(seed ^ 0x5c)
  words = (if rng.chance(0.5) { odd_words } else { vocabulary }).replace("!", "")
    .words()
    .map(word => "{word}")
  share = rng.float()
  wordiness = 1 + rng.below(8)
  var script = ""
  for place in places {
    if not rng.chance(share) { continue }
    most = if place is :boast(_) and not place.is_cry() { wordiness } else { 1 + wordiness / 5 }
    said = rng.sample(words, 1 + rng.below(most)).join(" ")
    script.add("{place.key()}: {if said == "*" { "I *" } else { said }}\n")
  }

  Order { seed, script }
}

// These fit anywhere, and make a lobe as short or as tall as can be.
const boasts_of_all_heights: List<Text> = [
  "I",
  "Åç",
  "Tour winners",
  "No hill too steep for us",
  "Quality always comes first here",
  "ÅÇÅÇÅÇÅÇ ÇÅÇÅÇÅÇÅ",
]

const cries: List<Text> = ["I", "Us", "All mine"]

// The same order, with a script that has new words for some of the boasts and cries, and `saved`'s
// lines for the rest.
pub fn Order.edited(self, saved: Str, edit rng: Rng) -> Order {
  var lines = saved.lines().map(line => "{line}")
  for index in rng.sample(List.filled_by(8, i => i), 1 + rng.below(8)) {
    key = "boast {index + 1}:"
    lines.retain(line => not line.starts_with(key))
    lines.push("{key} {rng.sample(if index < 6 { boasts_of_all_heights } else { cries }, 1)[0]}")
  }

  Order { ..self, script: lines.join("\n") }
}
