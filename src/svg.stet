// Writes a plot as SVG, in the form that plotter software expects: a real size, a numbered layer
// for each pen, and nothing but unfilled paths.
import markup
import ./plot { Ink, Plot, Stroke }

table colour(ink: Ink) -> Str {
  :black => "#17151a"
  :brown => "#964715"
}

fn path(stroke: Stroke) -> Html {
  var steps = "M{stroke[0].x} {stroke[0].y}l"
  for i in 1..stroke.size {
    if i > 1 { steps.push(' ') }
    steps.add("{stroke[i].x - stroke[i - 1].x} {stroke[i].y - stroke[i - 1].y}")
  }

  "<path d=\"{steps}\"/>\n"
}

fn layer(ink: Ink, strokes: [Stroke]) -> Html {
  paths = strokes.map(path)
  """
    <g id="{ink.name}" inkscape:groupmode="layer" inkscape:label="{Int(ink) + 1} {ink}" fill="none" stroke="{colour(ink)}" stroke-width="{plot.pen_width}" stroke-linecap="round" stroke-linejoin="round">
    {paths}</g>

    """
}

// The paper's colour is only a style, since a plotter would trace a rectangle.
pub fn document(drawing: Plot, inks: [Ink], title: Str) -> Text {
  layers = inks.map(ink => layer(ink, drawing.layer(ink)))
  width = plot.sheet_width
  height = plot.sheet_height
  page: Html = """
    <svg xmlns="http://www.w3.org/2000/svg" xmlns:inkscape="http://www.inkscape.org/namespaces/inkscape" width="{width / plot.units_per_mm}mm" height="{height / plot.units_per_mm}mm" viewBox="0 0 {width} {height}" style="background:#fbf7ee">
    <title>{title}</title>
    {layers}</svg>

    """
  page.xml()
}
