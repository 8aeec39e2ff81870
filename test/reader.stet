// Reads lettering off the paper. It's told where a line runs and how big it should be, but not what
// it says or where its letters are. It slides a stencil of every character along the line, and
// keeps those that lie on the most strokes and the least bare paper.
import parallel
import unicode
import /src/alphabet { Glyph, spell }
import /src/brush { Face, Setting, face, paint_glyph }
import /src/course { Swell }
import /src/geometry { Vec, at, mix, resampled, whole }
import /src/grid { Frame, Grid }
import /src/sign { Sign, line_width }
import /src/small_print { Print }
import ./paper { Paper }
import ./samples { repertoire }

// A character's shape, in capital heights. A stroke should run through each of `spots`, which are a
// thin letter's lines or a fat letter's outline, and near each spot of a fat letter's `filling`.
data Stencil { character: Text, spots: List<Vec>, filling: List<Vec>, left: F64, right: F64 }

fn Stencil.of(character: Str, take spots: List<Vec>, take filling: List<Vec> = []) -> Stencil {
  xs = spots.map(spot => spot.x).sorted_by(x => x)
  Stencil { character, spots, filling, left: xs[0], right: xs[xs.size - 1] }
}

// How well a stencil fits, given how far a spot is from a stroke. Bare paper counts against it, and
// filling that's as open as a drop shadow counts for nothing.
fn Stencil.fit(self, distance: pure fn(Vec) -> F64) -> F64 {
  @spots.sum(spot => 1.0 - (distance(spot) / 0.15).powi(2))
    + @filling.sum(spot => 0.5 - (distance(spot) / 0.25).powi(2))
}

// Most places are ruled out by a glance at a few of the spots.
fn Stencil.might_fit(self, distance: pure fn(Vec) -> F64) -> Bool {
  var misses = 0
  for i in 0..24 {
    misses += Int(distance(@spots[i * @spots.size / 24]) > 0.25)
    if misses > 5 { return false }
  }

  true
}

// A stencil that fits, `x` capital heights along a line.
data Find { stencil: read Stencil, x: F64, fit: F64 }

fn Find.gap_to(self, next: Find) -> F64 { next.x + next.stencil.left - @x - @stencil.right }

// Letters may tuck a little way under each other, but must have `least_gap` between their strokes.
fn Find.is_clear_of(self, next: Find, least_gap: F64) -> Bool {
  gap = @gap_to(next)
  if gap >= least_gap { return true }
  shift = at(next.x - @x, 0.0)
  gap > -0.15 and @stencil.spots.all(spot => {
    next.stencil.spots.all(near => (near + shift - spot).length() >= least_gap)
  })
}

// A stencil moves this far at a time, in capital heights.
const slide = 0.01

// Every place where a stencil fits well, and better than just beside it, from left to right.
// `distance` is given how far along the line a stencil is, and one of its spots.
fn fitting(stencils: [Stencil], length: F64, distance: pure fn(F64, Vec) -> F64) -> List<Find> {
  var finds = List<Find>()
  for stencil in stencils {
    fits = parallel.filled_by(whole(length / slide), i => {
      x = F64(i) * slide
      if not stencil.might_fit(spot => distance(x, spot)) { return 0.0 }
      stencil.fit(spot => distance(x, spot))
    })

    least_fit = 0.4 * stencil.fit(_ => 0.0)
    for i in 1..fits.size - 1 {
      (x, fit) = (F64(i) * slide, fits[i])
      is_on_line = 0.0 <= x + stencil.left and x + stencil.right <= length
      is_peak = fits[i - 1] < fit and fit >= fits[i + 1]
      if is_on_line and is_peak and fit >= least_fit { finds.push(Find { stencil, x, fit }) }
    }
  }

  finds.sorted_by(find => find.x + find.stencil.left)
}

// The run of finds that keep clear of each other, and together fit best.
fn best_run(finds: [Find], least_gap: F64) -> List<Find> {
  var totals = List<F64>(), previous = List<Int?>()
  for i, find in finds {
    var best: Int? = none, total = 0.0
    for before in 0..i {
      if totals[before] > total and finds[before].is_clear_of(find, least_gap) {
        (best, total) = (before, totals[before])
      }
    }

    totals.push(total + find.fit)
    previous.push(best)
  }

  var run = List<Find>(), last: Int? = totals.find_max_by(total => total)
  while last is some(i) {
    run.push(finds[i])
    last = previous[i]
  }

  run.reversed()
}

fn wording(finds: [Find], word_gap: F64) -> Text {
  var text = ""
  for i, find in finds {
    if i > 0 and finds[i - 1].gap_to(find) > word_gap { text.push(' ') }
    text.add(find.stencil.character)
  }

  text
}

// The whole alphabet, and any accented letters that `text` has.
fn characters(text: Str) -> List<Text> {
  var found = List<Text>()
  for character in unicode.graphemes("{repertoire}{text}") {
    if character != " " { found.push_unique(character) }
  }

  found
}

fn glyph(character: Str) -> Glyph { spell(character)[0][0] }

// The distance between a fat stencil's spots, in capital heights.
const grain = 0.02

// Stencils are cut upright, and are leaned as they're placed.
fn fat_stencil(character: Str, shown: Sign) -> Stencil {
  size = shown.cap_height
  frame = Frame.covering(at(-0.5, -1.39) * size, at(1.6, 0.4) * size, grain * size)
  var paint = Grid.of(frame, _ => -brush.reach), spots = List<Vec>(), filling = List<Vec>()
  paint_glyph(edit paint, glyph(character), Setting {
    origin: at(0.0, 0.0),
    cap_height: size,
    stretch: shown.stretch,
    face: Face { ..face(shown.ink), slant: 0.0 },
  })

  for row in 0..frame.rows {
    // If the rows weren't staggered, a stem's weight would depend on how it fell on the grid.
    stagger = at(F64(3 * row % 8) / 8.0 * frame.cell, 0.0)
    for column in 0..frame.columns {
      spot = frame.spot(column, row) + stagger
      depth = paint.sample(spot)
      if 0.0 < depth < frame.cell { spots.push(spot / size) }
      if depth >= frame.cell { filling.push(spot / size) }
    }
  }

  Stencil.of(character, spots, filling)
}

pub data Reading { text: Text, cap_height: F64 }

// `known` has the accented letters to look for.
pub fn read_sign(paper: Paper, shown: Sign, swell: Swell, known: Str) -> Reading {
  stencils = characters(known).map(character => fat_stencil(character, shown))
  drops = List.filled_by(4000, i => swell.drop(at(F64(i - 500) / 10.0, shown.middle_y)))
  slant = face(shown.ink).slant
  scales = List.filled_by(17, i => F64(92 + i) / 100.0)
  var lines = List<Text>(), covered = scales.map(_ => 0.0)
  for row, words in shown.lines {
    length = line_width(words) * shown.stretch + 0.1
    start = at((shown.left + shown.right - length * shown.cap_height) / 2.0, shown.baseline(row))
    line = Line { start, size: shown.cap_height, slant, drops }
    finds =
      best_run(fitting(stencils, length, (x, spot) => paper.distance(line.place(x, spot))), 0.03)
    lines.push(wording(finds, 0.3 * shown.stretch))

    // The letters are as tall as the stencils that cover the most of them.
    for i, scale in scales {
      for find in finds {
        fit = find.stencil.fit(spot => paper.distance(line.place(find.x, spot * at(1.0, scale))))
        covered[i] += scale * fit
      }
    }
  }

  best = covered.find_max_by(area => area) else panic("there are scales")
  stem = fat_stencil("I", shown).spots
  stencil_height = (stem[stem.size - 1].y - stem[0].y + grain) * shown.cap_height
  Reading { text: lines.join(" "), cap_height: scales[best] * stencil_height }
}

// A line of a sign. `drops` has the swell at every tenth of a millimetre, from 50 mm left of the
// sheet.
data Line { start: Vec, size: F64, slant: F64, drops: [F64] }

fn Line.place(self, x: F64, spot: Vec) -> Vec {
  level = @start + at(x + spot.x - (spot.y + 0.5) * @slant, spot.y) * @size
  level + at(0.0, @drops[whole(10.0 * level.x + 500.5)])
}

const small_print_height = 2.35

// The spots are measured from the middle of the character's foot.
fn thin_stencil(character: Str, squash: F64) -> Stencil {
  letter = glyph(character)
  (left, right) = letter.span()
  spots = letter.shape().lines.flat_map(line => resampled(line.curve, 4.0))
    + letter.shape().serifs.filter(serif => serif.ending == :dot).map(serif => serif.spot)
  Stencil.of(character, spots.map(spot => {
    y = mix(spot.y.clamp(0.0, 100.0), spot.y, 0.65)  // Tails and accents are drawn short.
    at(spot.x - (left + right) / 2.0, -mix(50.0, y, squash)) / 100.0
  }))
}

pub fn read_small_print(paper: Paper, print: Print, known: Str) -> Text {
  stencils = characters(known).map(character => thin_stencil(character, print.squash))
  track = print.track
  feet = List.filled_by(track.size - 1, i => {
    track[i]
      + at(0.0, small_print_height / 2.0).rotate((track[i + 1] - track[i]).normalize_or_zero())
  })

  stops = resampled(feet, slide * small_print_height)
  forward = List.filled_by(stops.size - 1, i => (stops[i + 1] - stops[i]).normalize_or_zero())
  finds = fitting(stencils, F64(stops.size - 1) * slide, (x, spot) => {
    i = whole(x / slide + 0.5)

    // These strokes should be exactly in place, and a looser fit would take the shore for accents.
    1.6 * paper.distance(stops[i] + spot.rotate(forward[i]) * small_print_height)
  })

  wording(best_run(finds, 0.18), 0.58)
}

// Reads whatever is at the foot of the sheet, from margin to margin, in 3 mm capitals that stand
// 5 mm above the edge.
pub fn read_address(paper: Paper, known: Str) -> Text {
  stencils = characters(known).map(character => thin_stencil(character, 1.0))
  finds = fitting(stencils, 279.0 / 3.0, (x, spot) => {
    1.6 * paper.distance(at(9.0, 415.0) + (at(x, 0.0) + spot) * 3.0)
  })

  wording(best_run(finds, 0.18), 0.58)
}
