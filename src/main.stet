// The command: reads the options, and prints or saves the drawing.
import cli
import io
import ./drawing
import ./plot { Ink }
import ./svg

// Draws a black river and a brown river that out-advertise each other, as SVG for a pen plotter.
data Options {
  seed: Int = 1,   // the same seed gives the same drawing
  layer: Ink?,     // draw only this pen's layer
  out: cli.File?,  // save to this file, instead of printing
}

Options is cli.Cli { layer as "--layer", out as "-o --out FILE" }

fn main() -> u8 {
  options = cli.read<Options>("two-rivers") catch e { return cli.report(e) }
  inks: List<Ink> = if options.layer is some(ink) { [ink] } else { [:black, :brown] }
  drawn = drawing.draw(options.seed) catch _ { return io.report(2, "two-rivers: no such letter") }
  page = svg.document(drawn, inks, "Two Rivers, Rival Signs")
  io.save_or_print(options.out?.path(), add => add(page)) catch e {
    return io.report(3, "two-rivers: {e}")
  }

  0
}
