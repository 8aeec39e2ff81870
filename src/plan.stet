// Settles what a sheet says, and where. Whatever is refused is refused here, before any drawing.
import random { Rng }
import ./address { Address, addresses }
import ./alphabet { spell }
import ./bragging { Quarrel }
import ./course { Swell }
import ./layout { Layout }
import ./place { Place, places }
import ./small_print { Print, small_print }

pub data Plan { quarrel: Quarrel, layout: Layout, prints: List<Print>, addresses: List<Address> }

// The goods must be paintable even if a script leaves them off the sheet.
fn check_goods(quarrel: Quarrel) {
  for shop in [quarrel.black, quarrel.brown] { _ = spell(shop.goods) }
}

// Each of these steps can refuse, and the user is told of only the first fault. So their order is
// part of the behaviour: the names and boasts, any goods that those leave out, the arms going
// downstream, and then the addresses. Badly written lines come first, as the script is parsed.
pub fn Plan.of(take quarrel: Quarrel, edit rng: Rng) -> Plan {
  laid_out = Layout.of(quarrel, Swell.choose(edit rng))
  check_goods(quarrel)
  prints = small_print(quarrel, laid_out.course, edit rng)
  at_foot = addresses(quarrel.script)
  Plan { quarrel, layout: laid_out, prints, addresses: at_foot }
}

fn Plan.heading(self) -> Text { "{@quarrel.black.name} v. {@quarrel.brown.name}" }

pub fn Plan.title(self) -> Text { "{@heading()}: {@quarrel.boasts.join(" / ")}" }

// Only an address can be missing.
pub fn Plan.words_at(self, place: Place) -> Text? {
  match place {
    :boast(index) => @quarrel.boasts[index]
    :arm(arm) => @prints.first_where(print => print.arm == arm)?.words
    :address(ink) => @addresses.first_where(address => address.ink == ink)?.line.words
  }
}

// All that the sheet says, as a script.
pub fn Plan.transcript(self) -> Text {
  lines = places.filter_map(place => "{place.key()}: {try @words_at(place)}\n")
  "# {@heading()}\n{lines.join("")}"
}
