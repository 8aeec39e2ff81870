// An order for a drawing, and what the program should make of it.
import random { Rng }
import /src/bragging { Quarrel, Wish }
import /src/course { Swell }
import /src/drawing { draw }
import /src/layout { Layout }
import /src/plan { Plan }
import /src/plot { Plot }
import /src/script { Script }

// The options for one drawing.
pub data Order {
  seed: Int = 1,
  black: Text? = none,
  black_sells: Text? = none,
  brown: Text? = none,
  brown_sells: Text? = none,
  script: Text = "",
}

// A script has to be given on standard input.
pub fn Order.arguments(self) -> List<Text> {
  var arguments: List<Text> = ["--seed={@seed}"]
  if @black is some(name) { arguments.push("--black={name}") }
  if @black_sells is some(goods) { arguments.push("--black-sells={goods}") }
  if @brown is some(name) { arguments.push("--brown={name}") }
  if @brown_sells is some(goods) { arguments.push("--brown-sells={goods}") }
  if not @script.is_empty() { arguments.push("--script=/dev/stdin") }
  arguments
}

// Makes the program's first random choices again. It returns the generator too, since the program
// makes its later choices with the same one.
pub fn Order.begin(self) -> (Quarrel, Rng) {
  var rng = random.new(@seed)
  quarrel = Quarrel.choose(
    edit rng,
    Wish { name: @black, goods: @black_sells },
    Wish { name: @brown, goods: @brown_sells },
    Script.parse(@script),
  )
  (quarrel, rng)
}

// This stops short of the small print, which takes longer.
pub fn Order.layout(self) -> Layout {
  var (quarrel, rng) = @begin()
  Layout.of(quarrel, Swell.choose(edit rng))
}

pub fn Order.plan(self) -> Plan {
  var (quarrel, rng) = @begin()
  Plan.of(quarrel, edit rng)
}

pub fn Order.drawing(self) -> Plot {
  var (quarrel, rng) = @begin()
  draw(Plan.of(quarrel, edit rng), edit rng)
}
