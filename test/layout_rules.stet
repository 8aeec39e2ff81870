// The rules that a layout has to keep, for the tests in src/ and the sweep in slow/.
import /src/brush { hairline }
import /src/course { Course, Swell, mouth_y, push }
import /src/currents { shore_width }
import /src/geometry { Vec, at, mix, resampled, whole }
import /src/layout { Layout }
import /src/plot { Ink }
import /src/script { Script }
import /src/sign { Sign, line_width }
import /src/small_print { Print }

pub type LayoutFault =
  | out_of_turn
  | boast_too_small
  | boast_no_taller
  | boast_no_wider
  | lettering_near_shore
  | overhang_near_shore
  | flourish_near_shore
  | flourish_aground
  | shove_too_short
  | water_uneven
  | eddy_without_words
  | small_print_too_short
  | small_print_near_shore
  | phrase_said_twice

fn demand(holds: Bool, fault: LayoutFault) {
  if not holds { fail fault }
}

// How near some spots on the sheet come to the box around a sign's lettering.
fn clearance(shown: Sign, swell: Swell, spots: [Vec]) -> F64 {
  widest = shown.lines.map(words => line_width(words)).max() else panic("a sign has lines")
  half = at(widest * shown.cap_height * shown.stretch, shown.height()) / 2.0
  centre = at((shown.left + shown.right) / 2.0, shown.baseline(shown.lines.size - 1) - half.y)
  distances = spots.map(spot => {
    offset = spot - centre - at(0.0, swell.drop(at(spot.x, shown.middle_y)))
    (offset.abs() - half).max(at(0.0, 0.0)).length()
  })

  distances.min() else panic("there are spots")
}

// Spots on the sheet along the middles of a sign's tails and accents, and of their shadows.
fn overhangs(shown: Sign, swell: Swell) -> List<Vec> {
  shadow = at(-1.0, 1.0) * (0.2 + 0.065 * shown.cap_height)
  var spots = List<Vec>()
  for (glyph, setting) in shown.letters() {
    for spot in glyph.shape().lines
        .flat_map(line => line.curve.filter(spot => not (0.0 <= spot.y <= 100.0))) {
      rise = mix(hairline, 100.0 - hairline, spot.y / 100.0)
      across = spot.x * setting.stretch + (rise - 50.0) * setting.face.slant
      painted = setting.origin + at(across, -rise) * (shown.cap_height / 100.0)
      spots += [painted, painted + shadow]
    }
  }

  spots.map(spot => spot + at(0.0, swell.drop(at(spot.x, shown.middle_y))))
}

// Measures each ink's water by walking along rows from the left bank, changing ink at each crossing
// of the boundary. The rows are close, since the boundary can run almost level for a long way.
fn counted_water(river: Course) -> (F64, F64) {
  var rows = List.filled_by(4100, _ => List<F64>())
  for i in 1..river.boundary.size {
    (from, to) = (river.boundary[i - 1], river.boundary[i])
    for row in whole(10.0 * min(from.y, to.y) + 0.5)..whole(10.0 * max(from.y, to.y) + 0.5) {
      rows[row].push(from.x)
    }
  }

  var water = [0.0, 0.0]
  for row in 100..4100 {
    y = (F64(row) + 0.5) / 10.0
    xs = [river.bank(:black, y)] + rows[row].sorted_by(x => x) + [river.bank(:brown, y)]
    for i in 1..xs.size { water[(i - 1) % 2] += (xs[i] - xs[i - 1]) / 10.0 }
  }

  (water[0], water[1])
}

pub fn check_layout(laid_out: Layout) {
  river = laid_out.course
  boasts = laid_out.boasts
  demand(boasts.map(boast => boast.ink) == List.filled_by(8, i => Ink.all[i % 2]), :out_of_turn)
  demand(boasts.all(boast => boast.cap_height >= 6.5 and boast.stretch >= 0.759), :boast_too_small)
  for i in 1..boasts.size {
    last = boasts[i - 1]
    boast = boasts[i]
    demand(boast.cap_height > 1.099 * last.cap_height, :boast_no_taller)
    demand(boast.cap_height * boast.stretch > last.cap_height * last.stretch, :boast_no_wider)
  }

  // No lettering or flourish is cut by the boundary or runs aground.
  banks =
    Ink.all.flat_map(ink => List.filled_by(400, i => at(river.bank(ink, F64(i + 10)), F64(i + 10))))
  shores = river.boundary + banks
  for shown in laid_out.names + boasts {
    demand(clearance(shown, river.swell, shores) > 4.0, :lettering_near_shore)
    shore = resampled(river.boundary, 1.0).filter(spot => (spot.y - shown.middle_y).abs() < 60.0)
    near = shore + banks.filter(spot => (spot.y - shown.middle_y).abs() < 60.0)
    reach = hairline * shown.cap_height / 100.0 + shore_width + 0.5
    for spot in overhangs(shown, river.swell) {
      demand(
        near.all(other => (other - spot).length_squared() > reach * reach),
        :overhang_near_shore,
      )
    }

    for dab in shown.flourishes() {
      spot = dab.to + at(0.0, river.swell.drop(at(dab.to.x, shown.middle_y)))
      room = dab.to_radius + shore_width
      demand(
        shore.all(other => (other - spot).length_squared() > room * room),
        :flourish_near_shore,
      )
      is_afloat = river.bank(:black, spot.y) + room < spot.x < river.bank(:brown, spot.y) - room
      demand(is_afloat and spot.y + room < mouth_y, :flourish_aground)
    }
  }

  // Each lobe leaves its rival less room than the last did.
  narrows = river.lobes.map(lobe => {
    ink = lobe.round.ink
    curl = river.boundary.filter(spot => (spot.y - lobe.eddy().centre.y).abs() < 8.0)
    tip = curl.max_by(spot => push(ink) * spot.x) else panic("the boundary passes every row")
    (river.bank(ink.rival(), tip.y) - tip.x).abs()
  })

  for i in 1..narrows.size { demand(narrows[i] < narrows[i - 1], :shove_too_short) }

  (black, brown) = counted_water(river)
  demand((black - brown).abs() * 1000.0 < black + brown, :water_uneven)
}

pub fn phrases(text: Str) -> List<Text> { text.split('*').map(phrase => "{phrase.trim()}") }

pub fn check_small_print(river: Course, prints: [Print], script: Script = Script {}) {
  demand(
    prints.size == 12 and Set.of(prints.map(print => print.arm)).size == 12,
    :eddy_without_words,
  )
  for print in prints {
    demand(print.squash > 0.7, :small_print_too_short)
    shore =
      river.boundary.filter(spot => (spot - print.track[print.track.size - 1]).length() < 40.0)
    for stroke in print.strokes {
      // The shore's last line is 1.16 mm out, and the pen is 0.25 mm wide.
      for spot in shore.filter(spot => (spot - stroke[0]).length() < 6.0) {
        demand(stroke.all(point => (spot - point).length() > 1.41), :small_print_near_shore)
      }
    }
  }

  // A script may repeat itself, but the seed may not repeat anything.
  said = prints.flat_map(print => phrases(print.text))
    + script.lines.filter(line => line.place is :boast(_)).flat_map(line => phrases(line.words))
  for print in prints {
    if script.lines.any(line => line.place == :arm(print.arm)) { continue }
    demand(print.text.bytes.any(byte => byte.is_letter()), :eddy_without_words)
    for phrase in phrases(print.text) {
      demand(phrase.is_empty() or said.count(other => other == phrase) == 1, :phrase_said_twice)
    }
  }
}
