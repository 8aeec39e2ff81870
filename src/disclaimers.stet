// What the seed has to say in the small print.
import random { Rng }
import ./bragging { Quarrel }
import ./course { Round }
import ./place { Arm, Remark }
import ./plot { Ink }
import ./script { Script }

table footnote_to(boast: Str) -> Str? {
  "STILL SWIMMING"  => "IN BUTTER"
  "NOT YET CAUGHT"  => "BRING A NET"
  "STILL RISING"    => "THE PRICE, THAT IS"
  "STILL WHEAT"     => "SOME ASSEMBLY REQUIRED"
  "LAID TODAY"      => "ON THE SHELF"
  "LAID TOMORROW"   => "HEN PERMITTING"
  "STILL BUBBLING"  => "CAUSE UNKNOWN"
  "ON FIRE"         => "PLEASE SEND HELP"
  "IT CAN WALK"     => "LEAD SOLD SEPARATELY"
  "OURS VOTES"      => "IT IS NOW MAYOR"
  "WAKES THE DEAD"  => "THEY ASK FOR TEA"
  "THEY DANCE"      => "OR AT LEAST TWITCH"
  "SNOW ON TOP"     => "MAY BE DUST"
  "IN ORBIT"        => "IT WAS A WINDY DAY"
  "LIKE A CLOUD"    => "GREY AND DAMP"
  "REAL CLOUDS"     => "MAY LEAK"
  "PENGUIN TESTED"  => "AND SENT BACK"
  "PENGUIN RUN"     => "EXACT CHANGE IN FISH"
  "NEVER LATE"      => "RIGHT TWICE A DAY"
  "ALWAYS EARLY"    => "BY ELEVEN HOURS"
  "LAST A LIFETIME" => "OF A MAYFLY"
  "LAST TWO"        => "BOTH LEFT FEET"
  "SPLITS HAIRS"    => "BUT NOT BREAD"
  "SPLITS ATOMS"    => "STAND WELL BACK"
  "STILL BUZZING"   => "OPEN JAR OUTDOORS"
  "STILL FLOWERS"   => "BEES NOT INCLUDED"
  "ONLY COPY"       => "THAT WE EVER SOLD"
  "NEVER WRITTEN"   => "MAY BE A NOTEBOOK"
  "LIFTS STAINS"    => "AND MOVES THEM"
  "LIFTS CURSES"    => "RINSE AND REPEAT"
  "YOU WILL WEEP"   => "AT THE BILL"
  "WE WEEP TOO"     => "HENCE THE BRINE"
  "OPEN ALL NIGHT"  => "THE LOCK IS BROKEN"
  "WE HAVE NO DOOR" => "REWARD OFFERED"
  "HALF PRICE"      => "FOR HALF OF ONE"
  "WE PAY YOU"      => "A COMPLIMENT"
  "PRIZE WINNING"   => "IT WAS A RAFFLE"
  "WORLD FAMOUS"    => "LOCALLY"
  "GALACTIC"        => "DELIVERY EXTRA"
  "SINCE 1066"      => "SAME STOCK"
  "SINCE NOAH"      => "SOME WATER DAMAGE"
  "FIT FOR KINGS"   => "NO KING HAS COMPLAINED"
  "FIT FOR GODS"    => "MINOR ONES"
  "BEST IN TOWN"    => "TOWN NOT SPECIFIED"
  "BEST EVER"       => "RECORDS BEGAN ON MONDAY"
  "A LIVING LEGEND" => "PARTS MAY BE MYTH"
  "IMMORTAL"        => "SO FAR"
  "100% PERFECT"    => "ROUNDED UP"
  "101%"            => "WE COUNTED TWICE"
  "TEN OUT OF TEN"  => "RELATIVES AGREE"
  "ELEVEN"          => "IT IS ONE MORE"
  "BESTER"          => "IT IS A WORD NOW"
  "BEYOND BELIEF"   => "NOBODY BELIEVES IT"
  "LASTER"          => "NO RETURNS"
  else              => none
}

// The seed has footnotes only for its own boasts, and puts each in the boaster's arm.
pub fn footnote(quarrel: Quarrel, arm: Arm) -> Str? {
  index = Int(arm.round)
  if not arm.remark.is_by_boaster or quarrel.line_for_boast(index) is not none { return none }
  note = try footnote_to(quarrel.boasts[index])
  if quarrel.script.is_echoed_by(note) { none } else { note }
}

// Something new for an arm to say, even if the script has used up its stock. No two eddies can get
// the same number.
pub fn last_resort(script: Script, arm: Arm) -> Text {
  start = arm.remark.last_resort
  var number = Int(arm.round) + 1
  while script.is_echoed_by("{start} {number}") { number += Round.all.size }
  "{start} {number}"
}

fn excuses(quarrel: Quarrel, ink: Ink) -> List<Text> {
  [
    "{quarrel.shop(ink).goods} MAY VARY",
    "NO RELATION TO {quarrel.shop(ink.rival()).name}",
    "TERMS APPLY",
    "NO REFUNDS",
    "WHILE TIDES LAST",
    "VOID WHEN WET",
    "NOT LEGALLY BINDING",
    "OFFER ENDS AT THE SEA",
    "SUBJECT TO CURRENT PRICES",
    "DEPOSITS HELD AT THE BANK",
    "ONE PER CUSTOMER",
    "NOT VALID UPSTREAM",
    "MAY CONTAIN SILT",
    "CASH ONLY",
    "SOLD AS SEEN",
    "ALL SALES SINK",
    "ASK FOR DETAILS",
    "DO NOT ASK",
    "CLOSED IN DROUGHTS",
    "ROUGHLY",
    "OUR SOURCES ARE PRIVATE",
    "ASSETS ARE LIQUID",
    "T&C",
    "ISH",
  ]
}

fn heckles(quarrel: Quarrel, ink: Ink) -> List<Text> {
  rival = quarrel.shop(ink.rival())
  [
    "CALL THAT {rival.goods}?",
    "{rival.name} OWES US MONEY",
    "SAYS WHO?",
    "PROVE IT",
    "LIES",
    "WE TAUGHT THEM THAT",
    "THEY WATER IT DOWN",
    "SHALLOW",
    "ALL MOUTH",
    "WET BEHIND THE WEIRS",
    "WE SAID IT FIRST",
    "STOP PUSHING",
    "THAT IS OUR SIDE",
    "SEE YOU IN COURT",
    "A MERE TRICKLE",
    "THEIR MOTHER SHOPS HERE",
    "OUT OF THEIR DEPTH",
    "DRIVEL",
    "HA",
    "BILGE",
    "OH, DRY UP",
    "WE HAVE SEEN THE BACK ROOM",
    "A LIKELY STORY",
    "PAH",
  ]
}

// All that the seed has for one ink's excuses, or for its heckles.
pub fn stock_phrases(quarrel: Quarrel, remark: Remark, ink: Ink) -> List<Text> {
  match remark {
    :excuse => excuses(quarrel, ink)
    :heckle => heckles(quarrel, ink)
  }
}

// What each river has left to say in each kind of arm, in the order that it would like to.
pub type Stock { piles: Map<(Remark, Ink), List<Text>> }

pub fn Stock.pile(edit self, remark: Remark, ink: Ink) -> edit List<Text> {
  @piles.get_or_insert((remark, ink), [])
}

// No stock phrase is in both rivers' piles, or in the script, so none is said twice on a sheet.
pub fn Stock.deal(edit rng: Rng, quarrel: Quarrel) -> Stock {
  var stock = Stock { piles: Map() }
  for remark in Remark.all {
    phrases = Ink.all.map(ink => stock_phrases(quarrel, remark, ink))
    var order = List.filled_by(phrases[0].size, i => i)
    rng.shuffle(edit order)
    for turn, index in order {
      ink = Ink.all[turn % 2]
      phrase = phrases[Int(ink)][index]
      if not quarrel.script.is_echoed_by(phrase) { stock.pile(remark, ink).push(phrase) }
    }
  }

  stock
}
