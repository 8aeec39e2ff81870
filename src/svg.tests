import ./plot { Point }

fn sample() -> Plot {
  Plot.of(
    [[Point { x: 100, y: 200 }, Point { x: 150, y: 180 }, Point { x: 140, y: 300 }]],
    [[Point { x: 900, y: 200 }, Point { x: 900, y: 300 }]],
  ) else panic("the sample's inks are apart")
}

test "each pen has a numbered layer of unfilled paths on an A3 sheet" {
  page = document(sample(), Ink.all, "T")
  expect page.contains(`width="297mm" height="420mm" viewBox="0 0 29700 42000"`)
  expect page.contains(`inkscape:label="1 black" fill="none"`)
  expect page.contains(`inkscape:label="2 brown" fill="none"`)
  expect page.contains(`<path d="M100 200l50 -20 -10 120"/>`)
}

test "each layer is in its own pen's colour, beside its rival or alone" {
  inks: List<Ink> = each([:black, :brown], [:black], [:brown])
  groups = document(sample(), inks, "T").split_text("<g ").list()[1..]
  expect groups.size == inks.size
  for i, ink in inks {
    (shade, start) = if ink == :black { ("#17151a", "M100 200") } else { ("#964715", "M900 200") }
    expect groups[i].starts_with("id=\"{ink}\"") and groups[i].contains(" stroke=\"{shade}\"")
    expect groups[i].count("<path") == 1 and groups[i].contains(start)
  }
}

// Follows each path as a plotter would.
fn traced(page: Str) -> List<Stroke> {
  page.lines().filter_map(line => line.strip_prefix(`<path d="M`)).map(steps => {
    numbers = steps.trim_suffix(`"/>`).replace("l", " ").words().filter_map(word => word.to_int())
    var x = 0, y = 0
    Stroke(List.filled_by(numbers.size / 2, i => {
      (x, y) = (x + numbers[2 * i], y + numbers[2 * i + 1])
      Point { x, y }
    }))
  })
}

test "the file holds exactly the strokes that were checked" (strokes: List<Stroke>, ink: Ink) {
  drawn = if ink == :black { Plot.of(strokes, []) } else { Plot.of([], strokes) }
  expect traced(document(drawn else panic("one ink has no rival"), [ink], "T")) == strokes
}

test "a layer alone has none of its rival's strokes" {
  page = document(sample(), [:brown], "T")
  expect page.count("<path") == 1 and page.contains(`<path d="M900 200l0 100"/>`)
}

test "a shop's name can't break the markup" {
  expect document(sample(), [], "Pike & <Sons>").contains("Pike &amp; &lt;Sons&gt;")
}
