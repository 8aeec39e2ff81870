// Reads a script's words off finished drawings from the built program, $PROGRAM.
import ./order { Order }
import ./proofreader { proofread }
import ./samples { bikes_script, ford_words, hill_script, mill_script, mother_script, shops_script }

// The biggest letters, with accents and tails toward the shore, and holes in the cries.
const tall_script = """
  boast 1: Åç
  boast 2: Çå, ô
  boast 3: Ñandú
  boast 4: Quoi, ça?
  boast 5: Åse à Åre
  boast 6: Ça brûle
  boast 7: Å
  boast 8: Q8
  heckle 1: Çà, où?
  excuse 6: Rated 5* * Déjà vu, déjà bu *
  """

// Every character, in an address that runs under both rivers.
const alphabet_script = "brown address: Sphinx of black quartz, judge my vow! 0123456789 & O'Hara? $9.99 + £5 - 10% * 24/7: à é ô ñ ü å ç Ï."

const orders: List<Order> = [
  Order {
    seed: 14,
    black: "Spoke & Sons",
    black_sells: "bicycles",
    brown: "Velo Vera",
    script: bikes_script,
  },
  Order { seed: 14, script: "boast 3: Never blunt\nheckle 6: Says who?\nboast 8: Ça, non\n" },
  Order { seed: 2, script: hill_script },
  Order { seed: 372, script: tall_script + "\n" + alphabet_script },
  Order { seed: 14, script: shops_script },
  Order { seed: 14, script: mill_script },

  // Arms that are set a little tighter, that are at their tightest, and that start sooner.
  Order { script: ford_words.replace("8: OURS", "8: Us") },
  Order {
    script: "heckle 1: Wow, mama, waxy .\nexcuse 2: Q, a.k.a. Mww Wm: 1.1 mm wide, was my o..",
  },
  Order { seed: 10613, script: mother_script },
]

fn main() -> u8 { proofread(orders) }
