import ./plot { Point }

fn sample() -> Plot {
  Plot.of(
    [[Point { x: 100, y: 200 }, Point { x: 150, y: 180 }, Point { x: 140, y: 300 }]],
    [[Point { x: 900, y: 200 }, Point { x: 900, y: 300 }]],
  ) else panic("the sample's inks are apart")
}

test "each pen has a numbered layer of unfilled paths on an A3 sheet" {
  page = document(sample(), Ink.all, "T")
  expect page.contains(`width="297mm" height="420mm" viewBox="0 0 29700 42000"`)
  expect page.contains(`inkscape:label="1 black" fill="none"`)
  expect page.contains(`inkscape:label="2 brown" fill="none"`)
  expect page.contains(`<path d="M100 200l50 -20 -10 120"/>`)
}

test "a layer alone has none of its rival's strokes" {
  page = document(sample(), [:brown], "T")
  expect page.count("<path") == 1 and page.contains(`<path d="M900 200l0 100"/>`)
}

test "a shop's name can't break the markup" {
  expect document(sample(), [], "Pike & <Sons>").contains("Pike &amp; &lt;Sons&gt;")
}
