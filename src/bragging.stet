// The grammar of bragging. Black makes a claim and brown goes one better, three times over, and
// then both are reduced to shouting.
import random { Rng }
import ./alphabet { tidy }
import ./plot { Ink }
import ./script { Line, Script }

// Each trade has a plain boast, the same boast bettered, a comeback, and an answer to that.
table Trade | goods: Str | plain: Str | better: Str | comeback: Str     | answer: Str {
  fish      | "FISH"     | "FRESH"    | "FRESHER"   | "STILL SWIMMING"  | "NOT YET CAUGHT"
  bread     | "BREAD"    | "WARM"     | "WARMER"    | "STILL RISING"    | "STILL WHEAT"
  eggs      | "EGGS"     | "FRESH"    | "FRESHER"   | "LAID TODAY"      | "LAID TOMORROW"
  pies      | "PIES"     | "HOT"      | "HOTTER"    | "STILL BUBBLING"  | "ON FIRE"
  cheese    | "CHEESE"   | "RIPE"     | "RIPER"     | "IT CAN WALK"     | "OURS VOTES"
  coffee    | "COFFEE"   | "STRONG"   | "STRONGER"  | "WAKES THE DEAD"  | "THEY DANCE"
  hats      | "HATS"     | "TALL"     | "TALLER"    | "SNOW ON TOP"     | "IN ORBIT"
  beds      | "BEDS"     | "SOFT"     | "SOFTER"    | "LIKE A CLOUD"    | "REAL CLOUDS"
  ices      | "ICES"     | "COLD"     | "COLDER"    | "PENGUIN TESTED"  | "PENGUIN RUN"
  clocks    | "CLOCKS"   | "FINE"     | "FINER"     | "NEVER LATE"      | "ALWAYS EARLY"
  boots     | "BOOTS"    | "STOUT"    | "STOUTER"   | "LAST A LIFETIME" | "LAST TWO"
  knives    | "KNIVES"   | "SHARP"    | "SHARPER"   | "SPLITS HAIRS"    | "SPLITS ATOMS"
  honey     | "HONEY"    | "SWEET"    | "SWEETER"   | "STILL BUZZING"   | "STILL FLOWERS"
  books     | "BOOKS"    | "RARE"     | "RARER"     | "ONLY COPY"       | "NEVER WRITTEN"
  soap      | "SOAP"     | "PURE"     | "PURER"     | "LIFTS STAINS"    | "LIFTS CURSES"
  pickles   | "PICKLES"  | "SOUR"     | "SOURER"    | "YOU WILL WEEP"   | "WE WEEP TOO"
}

// These suit any goods, singular or plural.
type Exchange = (Text, Text)

const openings: List<Exchange> = [
  ("FINE", "FINER"),
  ("GOOD", "BETTER"),
  ("CHEAP", "CHEAPER"),
  ("FANCY", "FANCIER"),
  ("GRAND", "GRANDER"),
  ("REAL", "REALER"),
  ("NICE", "NICER"),
]

const comebacks: List<Exchange> = [
  ("NONE FINER", "EXCEPT OURS"),
  ("OPEN ALL NIGHT", "WE HAVE NO DOOR"),
  ("HALF PRICE", "WE PAY YOU"),
  ("PRIZE WINNING", "PRIZE GIVING"),
  ("ASK YOUR MOTHER", "SHE SHOPS HERE"),
  ("THE ORIGINAL", "EVEN EARLIER"),
]

const crowning_claims: List<Exchange> = [
  ("WORLD FAMOUS", "GALACTIC"),
  ("SINCE 1066", "SINCE NOAH"),
  ("FIT FOR KINGS", "FIT FOR GODS"),
  ("BEST IN TOWN", "BEST EVER"),
  ("A LIVING LEGEND", "IMMORTAL"),
  ("SECOND TO NONE", "WE ARE NONE"),
  ("100% PERFECT", "101%"),
  ("TEN OUT OF TEN", "ELEVEN"),
  ("SIMPLY THE BEST", "BESTER"),
  ("BEYOND BELIEF", "BEYONDER"),
  ("THE LAST WORD", "LASTER"),
]

const last_cries: List<Exchange> = [
  ("MINE", "MINE"),
  ("MINE", "OURS"),
  ("OURS", "MINE"),
  ("OURS", "OURS"),
]

const surnames: List<Text> = [
  "PIKE", "GUDGEON", "TENCH", "MUDD", "DUNN", "COLE", "SEPIA", "UMBER", "INKPEN", "FORD", "WEIR",
  "BROOK", "OTTER", "HERON", "BLAKE", "RUSSET", "SOOT", "TAWNY",
]

const shop_forms: List<(Text, Text)> = [
  ("", " & SONS"),
  ("", " & CO."),
  ("", " BROS."),
  ("MRS ", "'S"),
  ("OLD ", "'S"),
  ("HONEST ", ""),
  ("", " & NIECE"),
  ("THE ", " SISTERS"),
]

// What the user said about a shop. The seed chooses whatever is missing.
pub data Wish { name: Text? = none, goods: Text? = none }

// A shop that was given no goods sells the same as its rival, which is then `goods_from`.
pub data Shop { name: Text, goods: Text, goods_from: Ink }

// The boasts are in order downstream, black's first, and the last two are the cries at the mouth.
pub data Quarrel { black: Shop, brown: Shop, boasts: List<Text>, script: Script }

// The line that the user wrote in place of the seed's boast, if any.
pub fn Quarrel.line_for_boast(self, index: Int) -> read Line? { @script.line_for(:boast(index)) }

pub fn Quarrel.shop(self, ink: Ink) -> read Shop {
  if ink == :black { @black } else { @brown }
}

fn pick<T: Copy>(edit rng: Rng, choices: [T]) -> T {
  rng.choice(choices) else panic("there's nothing to choose from")
}

fn Wish.is_named(self, name: Str) -> Bool {
  @name is some(given) and tidy(given).replace("’", "'") == name
}

// A name for each shop, black's first, that isn't the one that its rival was given.
fn choose_names(edit rng: Rng, black_wish: Wish, brown_wish: Wish) -> List<Text> {
  owners = rng.sample(surnames, 2)
  forms = rng.sample(shop_forms, 2)
  names = List.filled_by(2, i => "{forms[i].0}{owners[i]}{forms[i].1}")
  is_taken = brown_wish.is_named(names[0]) or black_wish.is_named(names[1])
  if is_taken { names.reversed() } else { names }
}

fn choose_shop(ink: Ink, wish: Wish, usual_name: Str, usual_goods: Str) -> Shop {
  Shop {
    name: tidy(wish.name else usual_name),
    goods: tidy(wish.goods else usual_goods),
    goods_from: if wish.goods is none { ink.rival() } else { ink },
  }
}

// The seed chooses every boast before the script replaces any, so a script can't change the others.
pub fn Quarrel.choose(
  edit rng: Rng,
  black_wish: Wish,
  brown_wish: Wish,
  script: Script = Script {},
) -> Quarrel {
  // Each boast that the script has is used as it's written.
  claim identical(result.script, script) and result.boasts.size == 8
  claim every index, boast in result.boasts {
    if script.line_for(:boast(index)) is some(line) { boast == line.words }
  }

  usual_goods = pick(edit rng, Trade.all).goods
  names = choose_names(edit rng, black_wish, brown_wish)
  black = choose_shop(:black, black_wish, names[0], brown_wish.goods else usual_goods)
  brown = choose_shop(:brown, brown_wish, names[1], black.goods)

  var opening = pick(edit rng, openings), comeback = pick(edit rng, comebacks)
  if black.goods == brown.goods
      and Trade.all.first_where(t => t.goods == black.goods) is some(trade) {
    opening = (trade.plain, trade.better)
    comeback = (trade.comeback, trade.answer)
  }

  crown = pick(edit rng, crowning_claims)
  cry = pick(edit rng, last_cries)
  usual: List<Text> = [
    "{opening.0} {black.goods}",
    "{opening.1} {brown.goods}",
    comeback.0,
    comeback.1,
    crown.0,
    crown.1,
    cry.0,
    cry.1,
  ]
  boasts = List.filled_by(usual.size, index => {
    if script.line_for(:boast(index)) is some(line) { line.words } else { usual[index] }
  })

  Quarrel { black, brown, boasts, script }
}
