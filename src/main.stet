// The command: reads the options, and prints or saves the drawing.
import cli
import io
import ./plot { Ink, Plot, Point }
import ./svg

// Draws a black river and a brown river that out-advertise each other, as SVG for a pen plotter.
data Options {
  layer: Ink?,     // draw only this pen's layer
  out: cli.File?,  // save to this file, instead of printing
}

Options is cli.Cli { layer as "--layer", out as "-o --out FILE" }

fn main() -> u8 {
  options = cli.read<Options>("two-rivers") catch e { return cli.report(e) }
  drawing = Plot.of(
    [[Point { x: 14_800, y: 1000 }, Point { x: 14_800, y: 41_000 }]],
    [[Point { x: 14_900, y: 1000 }, Point { x: 14_900, y: 41_000 }]],
  ) else panic("the inks touch")

  inks: List<Ink> = if options.layer is some(ink) { [ink] } else { [:black, :brown] }
  page = svg.document(drawing, inks, "Two Rivers, Rival Signs")
  io.save_or_print(options.out?.path(), add => add(page)) catch e {
    return io.report(3, "two-rivers: {e}")
  }

  0
}
