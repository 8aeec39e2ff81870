// Reads the seed's words off finished drawings from the built program, $PROGRAM.
import ./invent
import ./order { Order }
import ./proofreader { proofread }
import ./samples { oxford_order }

const orders: List<Order> = [
  Order { black_sells: "fish" },  // A LIVING LEGEND takes two lines.
  Order { seed: Int.min_value() },
  invent.shops(23),  // The swell narrows an arm that has accents in it.
  Order { seed: 7, black: "I", black_sells: "i", brown: ".", brown_sells: "?" },
  Order {
    seed: 8,
    black: "Jumbo Quick Brown Fox Amazes Wary Village Pig",
    black_sells: "second-hand penny farthing bicycles & more",
    brown: "Sphinx of Black Quartz, Judge My Vow 0123456789",
    brown_sells: "jackdaws love my big sphinx of quartz: niño, ça + å",
  },

  // These have many holes, and currents that head straight for them.
  oxford_order,
  Order { seed: 14 },
  Order { seed: 5, black: "Böhm & Röder", black_sells: "books", brown: "Côte d'Or" },
  Order {
    seed: 7,
    black: "Bob's 80 Broad Road Bazaar",
    black_sells: "doorknobs",
    brown: "Dora's 690 Quay Parade Depot",
  },
]

fn main() -> u8 { proofread(orders) }
