// The command: reads the options, and prints or saves the drawing or its words.
import cli
import io
import random { Rng }
import system
import unicode
import ./alphabet { Unpaintable }
import ./bragging { Quarrel, Wish }
import ./drawing
import ./layout { Refusal }
import ./plan { Plan }
import ./plot { Ink }
import ./script { BadLine, Script }
import ./svg

type Words = Text where not unicode.trim(it).is_empty(), "can't be blank"

// Draws a black river and a brown river that out-advertise each other, as SVG for a pen plotter.
data Options {
  black: Words?,        // the black river's shop
  black_sells: Words?,  // what it sells
  brown: Words?,        // the brown river's shop
  brown_sells: Words?,  // what it sells
  seed: Int = 1,        // chooses the course, the boasts, and whatever isn't given
  script: cli.File?,    // my own words, in lines like "boast 3: No hill too steep"
  layer: Ink?,          // draw only this pen's layer
  words: Bool,          // give the sheet's script, instead of the drawing
  out: cli.File?,       // save to this file, instead of printing
}

Options is cli.Cli {
  black as "--black NAME",
  black_sells as "--black-sells GOODS",
  brown as "--brown NAME",
  brown_sells as "--brown-sells GOODS",
  script as "--script FILE",
  layer as "--layer",
  out as "-o --out FILE"
}

// The shop whose option set an ink's goods. One that was given none sells the same as its rival.
fn Options.source_of_goods(self, ink: Ink) -> Ink {
  goods = if ink == :black { @black_sells } else { @brown_sells }
  if goods is none { ink.rival() } else { ink }
}

// Having no script is the same as having an empty one.
fn Options.read_script(self) -> List<u8> {
  if @script is some(file) { io.read(file.path()) } else { [] }
}

// --words may replace the script that it read, and a pipe or a device holds no words to lose.
fn Options.would_draw_over_script(self) -> Bool {
  (some(script_file), some(out)) = (@script, @out) else return false
  not @words
    and io.stat(script_file.path())?.kind == :file
    and io.is_same_file(script_file.path(), out.path())
}

// These two use no ports, so nothing but the options and the script can change the drawing.
fn plan_for(options: Options, script_file: [u8], edit rng: Rng) -> Plan uses nothing {
  quarrel = Quarrel.choose(
    edit rng,
    Wish { name: options.black, goods: options.black_sells },
    Wish { name: options.brown, goods: options.brown_sells },
    Script.parse(script_file),
  )
  Plan.of(quarrel, edit rng)
}

fn page(options: Options, planned: Plan, edit rng: Rng) -> Text uses nothing {
  if options.words { return planned.transcript() }
  inks: List<Ink> = if options.layer is some(ink) { [ink] } else { [:black, :brown] }
  svg.document(drawing.draw(planned, edit rng), inks, planned.title())
}

fn main() -> u8 {
  options = cli.read<Options>("two-rivers") catch e { return cli.report(e) }
  script_file = options.read_script() catch e {
    return io.report(2, "two-rivers: the script can't be read: {e}")
  }

  var rng = random.new(options.seed)
  planned = plan_for(options, script_file, edit rng) catch e {
    message = match e {
      Unpaintable(missing) => missing.message()
      BadLine(bad) => bad.message()
      Refusal(:name_too_long(ink)) => "the {ink.name} shop's name is too long to paint readably"
      Refusal(:goods_too_long(ink)) =>
        "what the {options.source_of_goods(ink).name} shop sells is too long to paint readably"
    }

    return io.report(2, "two-rivers: {system.unquoted_line(message)}")
  }

  is_clash = options.would_draw_over_script() catch e { return io.report(3, "two-rivers: {e}") }
  if is_clash {
    return io.report(
      2,
      "two-rivers: the drawing would overwrite the script, so save it to another file",
    )
  }

  text = page(options, planned, edit rng)
  io.save_or_print(options.out?.path(), add => add(text)) catch e {
    return io.report(3, "two-rivers: {e}")
  }

  0
}
