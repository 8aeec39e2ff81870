// The command: reads the options, and prints or saves the drawing or its words.
import cli
import io
import random { Rng }
import system
import unicode
import ./alphabet { Unpaintable }
import ./bragging { Quarrel, Wish }
import ./drawing
import ./layout { Refusal }
import ./plan { Plan }
import ./plot { Ink }
import ./script { BadLine, Script }
import ./svg

type Words = Text where not unicode.trim(it).is_empty(), "can't be blank"

// Draws a black river and a brown river that out-advertise each other, as SVG for a pen plotter.
data Options {
  black: Words?,        // the black river's shop
  black_sells: Words?,  // what it sells
  brown: Words?,        // the brown river's shop
  brown_sells: Words?,  // what it sells
  seed: Int = 1,        // chooses the course, the boasts, and whatever isn't given
  script: cli.File?,    // my own words, in lines like "boast 3: No hill too steep"
  layer: Ink?,          // draw only this pen's layer
  words: Bool,          // give the sheet's script, instead of the drawing
  out: cli.File?,       // save to this file, instead of printing
}

Options is cli.Cli {
  black as "--black NAME",
  black_sells as "--black-sells GOODS",
  brown as "--brown NAME",
  brown_sells as "--brown-sells GOODS",
  script as "--script FILE",
  layer as "--layer",
  out as "-o --out FILE"
}

// Having no script is the same as having an empty one.
fn Options.read_script(self) -> List<u8> {
  if @script is some(file) { io.read(file.path()) } else { [] }
}

// --words may replace the script that it read, and a pipe or a device holds no words to lose.
fn Options.would_draw_over_script(self) -> Bool {
  (some(script_file), some(out)) = (@script, @out) else return false
  not @words
    and io.stat(script_file.path())?.kind == :file
    and io.is_same_file(script_file.path(), out.path())
}

// This uses no ports, so nothing but the options and the script can change the plan.
fn plan_for(options: Options, script_file: [u8], edit rng: Rng) -> Plan uses nothing {
  quarrel = Quarrel.choose(
    edit rng,
    Wish { name: options.black, goods: options.black_sells },
    Wish { name: options.brown, goods: options.brown_sells },
    Script.parse(script_file),
  )
  Plan.of(quarrel, edit rng)
}

// This uses no ports, so the same plan and options always give the same output.
fn drawing_or_words(options: Options, planned: Plan, edit rng: Rng) -> Text uses nothing {
  if options.words { return planned.transcript() }
  inks: List<Ink> = if options.layer is some(ink) { [ink] } else { [:black, :brown] }
  svg.document(drawing.draw(planned, edit rng), inks, planned.title())
}

// Tells the user what went wrong, and returns the exit code.
fn report(code: u8, message: LogLine) -> u8 { io.report(code, "two-rivers: {message}") }

fn main() -> u8 {
  options = cli.read<Options>("two-rivers") catch e { return cli.report(e) }
  script_file = options.read_script() catch e { return report(2, "the script can't be read: {e}") }

  var rng = random.new(options.seed)
  planned = plan_for(options, script_file, edit rng) catch e {
    message = match e {
      BadLine(bad) => bad.message()
      Unpaintable(missing) => missing.message()
      Refusal(refusal) => refusal.message()
    }

    return report(2, system.unquoted_line(message))
  }

  // This comes after the plan, so that a fault in the words is reported first.
  is_clash = options.would_draw_over_script() catch e { return report(3, "{e}") }
  if is_clash {
    return report(2, "the drawing would overwrite the script, so save it to another file")
  }

  text = drawing_or_words(options, planned, edit rng)
  io.save_or_print(options.out?.path(), add => add(text)) catch e { return report(3, "{e}") }
  0
}
