// The command: reads the options, and prints or saves the drawing or its words.
import cli
import io
import random
import system
import unicode
import ./alphabet { Unpaintable }
import ./bragging { Quarrel, Wish }
import ./drawing
import ./layout { Refusal }
import ./plan { Plan }
import ./plot { Ink }
import ./script { BadLine, Script }
import ./svg

type Words = Text where not unicode.trim(it).is_empty(), "can't be blank"

// Draws a black river and a brown river that out-advertise each other, as SVG for a pen plotter.
data Options {
  black: Words?,        // the black river's shop
  black_sells: Words?,  // what it sells
  brown: Words?,        // the brown river's shop
  brown_sells: Words?,  // what it sells
  seed: Int = 1,        // chooses the course, the boasts, and whatever isn't given
  script: cli.File?,    // my own words, in lines like "boast 3: No hill too steep"
  layer: Ink?,          // draw only this pen's layer
  words: Bool,          // give the sheet's script, instead of the drawing
  out: cli.File?,       // save to this file, instead of printing
}

Options is cli.Cli {
  black as "--black NAME",
  black_sells as "--black-sells GOODS",
  brown as "--brown NAME",
  brown_sells as "--brown-sells GOODS",
  script as "--script FILE",
  layer as "--layer",
  out as "-o --out FILE"
}

// The shop whose option set an ink's goods. One that was given none sells the same as its rival.
fn Options.source_of_goods(self, ink: Ink) -> Ink {
  goods = if ink == :black { @black_sells } else { @brown_sells }
  if goods is none { ink.rival() } else { ink }
}

// Having no script is the same as having an empty one.
fn Options.read_script(self) -> List<u8> {
  if @script is some(file) { io.read(file.path()) } else { [] }
}

// With no ports, nothing but the options and the script can change the drawing.
fn page(options: Options, script_file: [u8]) -> Text uses nothing {
  var rng = random.new(options.seed)
  quarrel = Quarrel.choose(
    edit rng,
    Wish { name: options.black, goods: options.black_sells },
    Wish { name: options.brown, goods: options.brown_sells },
    Script.parse(script_file),
  )
  planned = Plan.of(quarrel, edit rng)
  if options.words { return planned.transcript() }
  inks: List<Ink> = if options.layer is some(ink) { [ink] } else { [:black, :brown] }
  svg.document(drawing.draw(planned, edit rng), inks, planned.title())
}

fn main() -> u8 {
  options = cli.read<Options>("two-rivers") catch e { return cli.report(e) }
  script_file = options.read_script() catch e {
    return io.report(2, "two-rivers: the script can't be read: {e}")
  }

  text = page(options, script_file) catch e {
    message = match e {
      Unpaintable(missing) => missing.message()
      BadLine(bad) => bad.message()
      Refusal(:name_too_long(ink)) => "the {ink.name} shop's name is too long to paint readably"
      Refusal(:goods_too_long(ink)) =>
        "what the {options.source_of_goods(ink).name} shop sells is too long to paint readably"
    }

    return io.report(2, "two-rivers: {system.unquoted_line(message)}")
  }

  io.save_or_print(options.out?.path(), add => add(text)) catch e {
    return io.report(3, "two-rivers: {e}")
  }

  0
}
