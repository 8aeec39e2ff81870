// What the tests give the program, and the words that it should print for some sheets.
import /src/place { places }
import ./order { Order }

// Every character that can be painted, without accents. It's typed out so as to check the alphabet.
pub const repertoire = "ABCDEFGHIJKLMNOPQRSTUVWXYZ0123456789&!?.,:'-+/%$£*"

// Its signs have many holes, and currents that head straight for them.
pub const oxford_order = Order {
  seed: 3,
  black: "Good Food Co-op of Old Oxford Road",
  black_sells: "cocoa, coffee and chocolate croissants",
  brown: "Collocott & O'Connor Chocolate Co.",
}

// The script that any seed has to have room for.
pub const hill_script = places
  .filter_map(place => {
    words = match place {
      :boast(0..=5) => "No hill too steep for us"
      :boast(_) => "All mine"
      :arm(_) => "Downhill only"
      :address(_) => return none
    }

    "{place.key()}: {words}\n"
  })
  .join("")

// Two bicycle shops' words, as they came from Windows.
pub const bikes_script = [
  "\u{feff}# For the cycle fair",
  "boast 8: Fly",
  "boast 7: Ride",
  "",
  "boast 1: Fast bikes",
  "  boast 2 :   Faster    bikes  ",
  "boast 3: No hill too steep",
  "boast 4: We flatten hills",
  "boast 5: Tour winners",
  "boast 6: Déjà home",
  "   # The small print",
  "excuse 1: Downhill only",
  "excuse 2: Brakes sold separately",
  "excuse 3: Pushing allowed * Gradient 1:50",
  "excuse 4: Molehills, so far",
  "excuse 5: Tour of the car park * Under fives",
  "excuse 6: We never left * Café stop not included",
  "heckle 1: Ha",
  "heckle 2: So is a snail",
  "heckle 3: Try ours * Ha",
  "heckle 4: And your tyres",
  "heckle 5: Who came second?",
  "heckle 6: Ça alors! * You took the bus",
].join("\r\n")

// Both shops' addresses, and one that runs more than halfway across the sheet.
pub const shops_script = "# Where to find us\nbrown address: 3 Café Row,  Oxford\n  black address : 12 Towpath Lane * 01865 123456\n"

pub const mill_script =
  "black address: The Old Mill, 12 Towpath Lane, Oxford * Cash only * Open daily, 9:30 to 6\n"

// On seed 10613, these move the second eddy to where its inner arm is 6% shorter.
pub const tall_boasts = """
  boast 1: Quality always comes first here
  boast 2: No hill too steep for us
  boast 4: Åç
  boast 7: All mine
  boast 8: I
  """

// The seed could have chosen this heckle for that arm, so the arm starts sooner to hold it.
pub const mother_script = tall_boasts + "\nheckle 2: Their mother shops here"

// On seed 14, this uses up every heckle that's short enough for the first two eddies.
pub const fibs_script = """
  excuse 2: Lies * Shallow * Prove it * Ha
  excuse 3: Says who? * All mouth * Drivel * Bilge * Pah
  excuse 4: Stop pushing * Oh, dry up * A likely story
  excuse 5: A mere trickle * See you in court * Fib no. 1
  excuse 6: That is our side * We said it first * Call that knives?
  heckle 6: Out of their depth
  """

// The default seed's own words.
pub const ford_words = """
  # MRS FORD'S v. HONEST WEIR
  boast 1: SHARP KNIVES
  excuse 1: CASH ONLY * MAY CONTAIN SILT
  heckle 1: STOP PUSHING * HA
  boast 2: SHARPER KNIVES
  excuse 2: T&C * ASK FOR DETAILS * SOLD AS SEEN
  heckle 2: BILGE * A LIKELY STORY
  boast 3: SPLITS HAIRS
  excuse 3: BUT NOT BREAD * ISH * DO NOT ASK * NO REFUNDS
  heckle 3: PAH * THEIR MOTHER SHOPS HERE
  boast 4: SPLITS ATOMS
  excuse 4: STAND WELL BACK * NOT VALID UPSTREAM * ROUGHLY
  heckle 4: WE SAID IT FIRST * THAT IS OUR SIDE
  boast 5: A LIVING LEGEND
  excuse 5: PARTS MAY BE MYTH * ALL SALES SINK * OUR SOURCES ARE PRIVATE
  heckle 5: ALL MOUTH * SAYS WHO? * A MERE TRICKLE * LIES
  boast 6: IMMORTAL
  excuse 6: SO FAR * ASSETS ARE LIQUID * ONE PER CUSTOMER * CLOSED IN DROUGHTS
  heckle 6: WE HAVE SEEN THE BACK ROOM * PROVE IT * OH, DRY UP
  boast 7: OURS
  boast 8: OURS

  """

// Seed 5's own words.
pub const weir_words = """
  # WEIR & NIECE v. OLD OTTER'S
  boast 1: RIPE CHEESE
  excuse 1: ALL SALES SINK * TERMS APPLY
  heckle 1: SHALLOW * DRIVEL
  boast 2: RIPER CHEESE
  excuse 2: ROUGHLY * NO RELATION TO WEIR & NIECE
  heckle 2: WE TAUGHT THEM THAT
  boast 3: IT CAN WALK
  excuse 3: LEAD SOLD SEPARATELY * NOT VALID UPSTREAM
  heckle 3: WE HAVE SEEN THE BACK ROOM
  boast 4: OURS VOTES
  excuse 4: IT IS NOW MAYOR * CASH ONLY * OFFER ENDS AT THE SEA
  heckle 4: CALL THAT CHEESE? * A MERE TRICKLE
  boast 5: SIMPLY THE BEST
  excuse 5: ONE PER CUSTOMER * NOT LEGALLY BINDING * CHEESE MAY VARY
  heckle 5: ALL MOUTH * THEIR MOTHER SHOPS HERE * PAH
  boast 6: BESTER
  excuse 6: IT IS A WORD NOW * MAY CONTAIN SILT * DO NOT ASK * WHILE TIDES LAST
  heckle 6: THAT IS OUR SIDE * SAYS WHO? * PROVE IT * OH, DRY UP
  boast 7: MINE
  boast 8: OURS

  """

// Seed 14's own words.
pub const brook_words = """
  # THE BROOK SISTERS v. MRS SOOT'S
  boast 1: SHARP KNIVES
  excuse 1: T&C * OFFER ENDS AT THE SEA
  heckle 1: SAYS WHO? * LIES
  boast 2: SHARPER KNIVES
  excuse 2: NO REFUNDS * ISH * ONE PER CUSTOMER
  heckle 2: BILGE * A LIKELY STORY
  boast 3: SPLITS HAIRS
  excuse 3: BUT NOT BREAD * CASH ONLY * ASSETS ARE LIQUID
  heckle 3: CALL THAT KNIVES? * OH, DRY UP
  boast 4: SPLITS ATOMS
  excuse 4: STAND WELL BACK * ALL SALES SINK * WHILE TIDES LAST
  heckle 4: A MERE TRICKLE * OUT OF THEIR DEPTH
  boast 5: SIMPLY THE BEST
  excuse 5: MAY CONTAIN SILT * NOT VALID UPSTREAM * VOID WHEN WET
  heckle 5: WE TAUGHT THEM THAT * WE SAID IT FIRST * PAH
  boast 6: BESTER
  excuse 6: IT IS A WORD NOW * CLOSED IN DROUGHTS * SUBJECT TO CURRENT PRICES
  heckle 6: STOP PUSHING * DRIVEL * WE HAVE SEEN THE BACK ROOM
  boast 7: OURS
  boast 8: MINE

  """

// Seed 14's words for `bikes_script`.
pub const bikes_words = """
  # SPOKE & SONS v. VELO VERA
  boast 1: FAST BIKES
  excuse 1: DOWNHILL ONLY
  heckle 1: HA
  boast 2: FASTER BIKES
  excuse 2: BRAKES SOLD SEPARATELY
  heckle 2: SO IS A SNAIL
  boast 3: NO HILL TOO STEEP
  excuse 3: PUSHING ALLOWED * GRADIENT 1:50
  heckle 3: TRY OURS * HA
  boast 4: WE FLATTEN HILLS
  excuse 4: MOLEHILLS, SO FAR
  heckle 4: AND YOUR TYRES
  boast 5: TOUR WINNERS
  excuse 5: TOUR OF THE CAR PARK * UNDER FIVES
  heckle 5: WHO CAME SECOND?
  boast 6: DÉJÀ HOME
  excuse 6: WE NEVER LEFT * CAFÉ STOP NOT INCLUDED
  heckle 6: ÇA ALORS! * YOU TOOK THE BUS
  boast 7: RIDE
  boast 8: FLY

  """

// Seed 14's words for `fibs_script`.
pub const fibs_words = """
  # THE BROOK SISTERS v. MRS SOOT'S
  boast 1: SHARP KNIVES
  excuse 1: T&C * OFFER ENDS AT THE SEA
  heckle 1: FIB NO. 7
  boast 2: SHARPER KNIVES
  excuse 2: LIES * SHALLOW * PROVE IT * HA
  heckle 2: FIB NO. 2
  boast 3: SPLITS HAIRS
  excuse 3: SAYS WHO? * ALL MOUTH * DRIVEL * BILGE * PAH
  heckle 3: WE TAUGHT THEM THAT
  boast 4: SPLITS ATOMS
  excuse 4: STOP PUSHING * OH, DRY UP * A LIKELY STORY
  heckle 4: WE HAVE SEEN THE BACK ROOM
  boast 5: SIMPLY THE BEST
  excuse 5: A MERE TRICKLE * SEE YOU IN COURT * FIB NO. 1
  heckle 5: THEY WATER IT DOWN * WET BEHIND THE WEIRS
  boast 6: BESTER
  excuse 6: THAT IS OUR SIDE * WE SAID IT FIRST * CALL THAT KNIVES?
  heckle 6: OUT OF THEIR DEPTH
  boast 7: OURS
  boast 8: MINE

  """

// Seed 10613's words for `mother_script`.
pub const mother_words = """
  # THE FORD SISTERS v. MRS UMBER'S
  boast 1: QUALITY ALWAYS COMES FIRST HERE
  excuse 1: T&C * ISH * MAY CONTAIN SILT
  heckle 1: WE SAID IT FIRST
  boast 2: NO HILL TOO STEEP FOR US
  excuse 2: ROUGHLY * DEPOSITS HELD AT THE BANK
  heckle 2: THEIR MOTHER SHOPS HERE
  boast 3: YOU WILL WEEP
  excuse 3: AT THE BILL * NO REFUNDS * ONE PER CUSTOMER
  heckle 3: DRIVEL * WET BEHIND THE WEIRS
  boast 4: ÅÇ
  excuse 4: CASH ONLY * CLOSED IN DROUGHTS * ASSETS ARE LIQUID
  heckle 4: HA * OUT OF THEIR DEPTH * PAH * BILGE
  boast 5: SIMPLY THE BEST
  excuse 5: SOLD AS SEEN * NOT LEGALLY BINDING * OUR SOURCES ARE PRIVATE
  heckle 5: OH, DRY UP * SHALLOW * SAYS WHO? * ALL MOUTH
  boast 6: BESTER
  excuse 6: IT IS A WORD NOW * NOT VALID UPSTREAM * SUBJECT TO CURRENT PRICES
  heckle 6: PROVE IT * CALL THAT PICKLES? * A MERE TRICKLE
  boast 7: ALL MINE
  boast 8: I

  """

// Seed 32's words, when black is Pike & Sons and brown sells fish.
pub const pike_words = """
  # PIKE & SONS v. SEPIA & CO.
  boast 1: FRESH FISH
  excuse 1: T&C * DO NOT ASK * CASH ONLY
  heckle 1: BILGE * ALL MOUTH
  boast 2: FRESHER FISH
  excuse 2: NOT LEGALLY BINDING * VOID WHEN WET
  heckle 2: HA * OUT OF THEIR DEPTH
  boast 3: STILL SWIMMING
  excuse 3: IN BUTTER * SUBJECT TO CURRENT PRICES * ISH
  heckle 3: DRIVEL * WET BEHIND THE WEIRS
  boast 4: NOT YET CAUGHT
  excuse 4: BRING A NET * ASK FOR DETAILS * ASSETS ARE LIQUID
  heckle 4: PROVE IT * SEPIA & CO. OWES US MONEY
  boast 5: SIMPLY THE BEST
  excuse 5: NO REFUNDS * FISH MAY VARY * ONE PER CUSTOMER * ROUGHLY
  heckle 5: THEY WATER IT DOWN * PAH * LIES * OH, DRY UP
  boast 6: BESTER
  excuse 6: IT IS A WORD NOW * NOT VALID UPSTREAM * TERMS APPLY * ALL SALES SINK
  heckle 6: THAT IS OUR SIDE * WE TAUGHT THEM THAT * SAYS WHO?
  boast 7: OURS
  boast 8: MINE

  """
