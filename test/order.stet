// Orders for drawings, and what the program should make of each.
import random
import /src/bragging { Quarrel, Wish }
import /src/plan { Plan }
import /src/script { Script, places }

// The options for one drawing.
pub data Order {
  seed: Int = 1,
  black: Text? = none,
  black_sells: Text? = none,
  brown: Text? = none,
  brown_sells: Text? = none,
  script: Text = "",
}

// A script has to be given on standard input.
pub fn Order.arguments(self) -> List<Text> {
  var arguments: List<Text> = ["--seed={@seed}"]
  if @black is some(name) { arguments.push("--black={name}") }
  if @black_sells is some(goods) { arguments.push("--black-sells={goods}") }
  if @brown is some(name) { arguments.push("--brown={name}") }
  if @brown_sells is some(goods) { arguments.push("--brown-sells={goods}") }
  if not @script.is_empty() { arguments.push("--script=/dev/stdin") }
  arguments
}

// Makes the program's random choices again, in the same order.
pub fn Order.plan(self) -> Plan {
  var rng = random.new(@seed)
  quarrel = Quarrel.choose(
    edit rng,
    Wish { name: @black, goods: @black_sells },
    Wish { name: @brown, goods: @brown_sells },
    Script.parse(@script),
  )
  Plan.of(quarrel, edit rng)
}

// Wide and narrow words, with tails, accents, digits and punctuation.
const vocabulary = `I ill WWW Mammoth quay jigsaws fish pies & Co. Ltd, 24/7 £5 $9.99 100% No:1 A+ why? wow! O'Hara L'Avenue x-ray crème brûlée façade garçon Åse piñata über Élysée Zürich 368 wheelbarrows TV`

// An order in which the seed also makes up names and goods, some of them too long.
pub fn Order.invented(seed: Int) -> Order {
  var rng = random.new(~seed)
  words = vocabulary.words().list()
  texts: List<Text?> = List.filled_by(4, _ => {
    count = rng.below(9)
    if count == 0 { none } else { rng.sample(words, count).join(" ") }
  })

  Order { seed, black: texts[0], black_sells: texts[1], brown: texts[2], brown_sells: texts[3] }
}

// Narrow words that leave the letters at their tallest, with the longest tails and accents.
const odd_words = `I Å Ç ÅÇ Q, Ï . ' * WÔW ÇA ÑÇ Î`

// An order with a script for some of the places, which now and then is too long.
pub fn Order.scripted(seed: Int) -> Order {
  var rng = random.new(seed ^ 0x5c)
  words = (if rng.chance(0.5) { odd_words } else { vocabulary }).replace("!", "")
    .words()
    .map(word => "{word}")
  share = rng.float()
  wordiness = 1 + rng.below(8)
  var script = ""
  for place in places {
    if not rng.chance(share) { continue }
    most = if place.part == :boast and place.index < 6 { wordiness } else { 1 + wordiness / 5 }
    said = rng.sample(words, 1 + rng.below(most)).join(" ")
    script.add("{place.key()}: {if said == "*" { "I *" } else { said }}\n")
  }

  Order { seed, script }
}

// These fit anywhere, and make a lobe as short or as tall as can be.
const boasts_of_all_heights: List<Text> = [
  "I",
  "Åç",
  "Tour winners",
  "No hill too steep for us",
  "Quality always comes first here",
  "ÅÇÅÇÅÇÅÇ ÇÅÇÅÇÅÇÅ",
]

const cries: List<Text> = ["I", "Us", "All mine"]

// The same order, with a script that has new words for some of the boasts and cries, and `saved`'s
// lines for the rest.
pub fn Order.edited(self, saved: Str, edit rng: random.Rng) -> Order {
  var lines = saved.lines().map(line => "{line}")
  for index in rng.sample(List.filled_by(8, i => i), 1 + rng.below(8)) {
    key = "boast {index + 1}:"
    lines.retain(line => not line.starts_with(key))
    lines.push("{key} {rng.sample(if index < 6 { boasts_of_all_heights } else { cries }, 1)[0]}")
  }

  Order { ..self, script: lines.join("\n") }
}

// The script that any seed has to have room for.
pub const hill_script = places
  .filter(place => place.part != :address)
  .map(place => {
    words = if place.part != :boast {
      "Downhill only"
    } else if place.index < 6 {
      "No hill too steep for us"
    } else {
      "All mine"
    }

    "{place.key()}: {words}\n"
  })
  .join("")

// Two bicycle shops' words, as they came from Windows.
pub const bikes_script = [
  "\u{feff}# For the cycle fair",
  "boast 8: Fly",
  "boast 7: Ride",
  "",
  "boast 1: Fast bikes",
  "  boast 2 :   Faster    bikes  ",
  "boast 3: No hill too steep",
  "boast 4: We flatten hills",
  "boast 5: Tour winners",
  "boast 6: Déjà home",
  "   # The small print",
  "excuse 1: Downhill only",
  "excuse 2: Brakes sold separately",
  "excuse 3: Pushing allowed * Gradient 1:50",
  "excuse 4: Molehills, so far",
  "excuse 5: Tour of the car park * Under fives",
  "excuse 6: We never left * Café stop not included",
  "heckle 1: Ha",
  "heckle 2: So is a snail",
  "heckle 3: Try ours * Ha",
  "heckle 4: And your tyres",
  "heckle 5: Who came second?",
  "heckle 6: Ça alors! * You took the bus",
].join("\r\n")

// Both shops' addresses, and one that runs more than halfway across the sheet.
pub const shops_script = "# Where to find us\nbrown address: 3 Café Row,  Oxford\n  black address : 12 Towpath Lane * 01865 123456\n"

pub const mill_script =
  "black address: The Old Mill, 12 Towpath Lane, Oxford * Cash only * Open daily, 9:30 to 6\n"

// The default seed's own words.
pub const ford_words = """
  # MRS FORD'S v. HONEST WEIR
  boast 1: SHARP KNIVES
  excuse 1: CASH ONLY * MAY CONTAIN SILT
  heckle 1: STOP PUSHING * HA
  boast 2: SHARPER KNIVES
  excuse 2: T&C * ASK FOR DETAILS * SOLD AS SEEN
  heckle 2: BILGE * A LIKELY STORY
  boast 3: SPLITS HAIRS
  excuse 3: BUT NOT BREAD * ISH * DO NOT ASK * NO REFUNDS
  heckle 3: PAH * THEIR MOTHER SHOPS HERE
  boast 4: SPLITS ATOMS
  excuse 4: STAND WELL BACK * NOT VALID UPSTREAM * ROUGHLY
  heckle 4: WE SAID IT FIRST * THAT IS OUR SIDE
  boast 5: A LIVING LEGEND
  excuse 5: PARTS MAY BE MYTH * ALL SALES SINK * OUR SOURCES ARE PRIVATE
  heckle 5: ALL MOUTH * SAYS WHO? * A MERE TRICKLE * LIES
  boast 6: IMMORTAL
  excuse 6: SO FAR * ASSETS ARE LIQUID * ONE PER CUSTOMER * CLOSED IN DROUGHTS
  heckle 6: WE HAVE SEEN THE BACK ROOM * PROVE IT * OH, DRY UP
  boast 7: OURS
  boast 8: OURS

  """

// On seed 10613, these move the second eddy to where its inner arm is 6% shorter.
pub const tall_boasts = """
  boast 1: Quality always comes first here
  boast 2: No hill too steep for us
  boast 4: Åç
  boast 7: All mine
  boast 8: I
  """
