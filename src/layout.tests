import random
import ./bragging { Wish }
import ./currents
import ./geometry { Vec, at }

fn lay_out(seed: Int, black: Wish, brown: Wish) -> Layout {
  var rng = random.new(seed)
  quarrel = Quarrel.choose(edit rng, black, brown)
  Layout.of(quarrel, Swell.choose(edit rng))
}

// How near some spots on the sheet come to the box around a sign's lettering.
fn clearance(shown: Sign, swell: Swell, spots: [Vec]) -> F64 {
  widest = shown.lines.map(words => line_width(words)).max() else panic("a sign has lines")
  half = at(widest * shown.cap_height * shown.stretch, shown.height()) / 2.0
  centre = at((shown.left + shown.right) / 2.0, shown.baseline(shown.lines.size - 1) - half.y)
  distances = spots.map(spot => {
    offset = spot - centre - at(0.0, swell.drop(at(spot.x, shown.middle_y)))
    (offset.abs() - half).max(at(0.0, 0.0)).length()
  })

  distances.min() else panic("there are spots")
}

// Measures each ink's water by walking along rows from the left bank, changing ink at each crossing
// of the boundary. The rows are close, since the boundary can run almost level for a long way.
fn counted_water(river: Course) -> (F64, F64) {
  var rows = List.filled_by(4100, _ => List<F64>())
  for i in 1..river.boundary.size {
    (from, to) = (river.boundary[i - 1], river.boundary[i])
    for row in whole(10.0 * min(from.y, to.y) + 0.5)..whole(10.0 * max(from.y, to.y) + 0.5) {
      rows[row].push(from.x)
    }
  }

  var water = [0.0, 0.0]
  for row in 100..4100 {
    y = (F64(row) + 0.5) / 10.0
    xs = [river.bank(:black, y)] + rows[row].sorted_by(x => x) + [river.bank(:brown, y)]
    for i in 1..xs.size { water[(i - 1) % 2] += (xs[i] - xs[i - 1]) / 10.0 }
  }

  (water[0], water[1])
}

fn expect_rules(laid_out: Layout) {
  river = laid_out.course
  boasts = laid_out.boasts
  expect boasts.map(boast => boast.ink) == List.filled_by(8, i => Ink.all[i % 2])
  expect boasts.all(boast => boast.cap_height >= 6.5 and boast.stretch >= 0.759)
  for i in 1..boasts.size {
    expect boasts[i].cap_height > 1.099 * boasts[i - 1].cap_height
    expect boasts[i].cap_height * boasts[i].stretch
      > boasts[i - 1].cap_height * boasts[i - 1].stretch
  }

  // No lettering or flourish is cut by the boundary or runs aground.
  banks =
    Ink.all.flat_map(ink => List.filled_by(400, i => at(river.bank(ink, F64(i + 10)), F64(i + 10))))
  for shown in laid_out.names + boasts {
    expect clearance(shown, river.swell, river.boundary + banks) > 4.0
    shore =
      geometry.resampled(river.boundary, 1.0).filter(spot => (spot.y - shown.middle_y).abs() < 60.0)
    for dab in shown.flourishes() {
      spot = dab.to + at(0.0, river.swell.drop(at(dab.to.x, shown.middle_y)))
      room = dab.to_radius + currents.shore_width
      expect shore.all(other => (other - spot).length_squared() > room * room)
      expect river.bank(:black, spot.y) + room < spot.x < river.bank(:brown, spot.y) - room
      expect spot.y + room < course.mouth_y
    }
  }

  // Each lobe leaves its rival less room than the last did.
  narrows = river.lobes.map(lobe => {
    ink = lobe.round.ink
    curl = river.boundary.filter(spot => (spot.y - lobe.eddy().centre.y).abs() < 8.0)
    tip = curl.max_by(spot => push(ink) * spot.x) else panic("the boundary passes every row")
    (river.bank(ink.rival(), tip.y) - tip.x).abs()
  })

  expect every i in 1..narrows.size { narrows[i] < narrows[i - 1] }

  (black, brown) = counted_water(river)
  expect (black - brown).abs() * 1000.0 < black + brown
}

test "any seed's quarrel is laid out by the rules" (seed: Int) {
  set_time_limit(120s)
  expect_rules(lay_out(seed, Wish {}, Wish {}))
}

test "any words are laid out by the rules, or are refused only when they're long" (
  seed: Int,
  sizes: [u8; 4],
  letter: u8,
) {
  set_time_limit(120s)
  word = ["W", "I", "WM ", "I ", "QUEUE "][Int(letter) % 5].repeat(70)
  texts = sizes.map(size => word[..1 + Int(size) % 70])
  laid_out = lay_out(
    seed,
    Wish { name: texts[0], goods: texts[1] },
    Wish { name: texts[2], goods: texts[3] },
  ) catch Refusal(refusal) {
    blamed = match refusal {
      :name_too_long(ink) => texts[2 * Int(ink)]
      :goods_too_long(ink) => texts[2 * Int(ink) + 1]
    }

    expect blamed.size > 14
    return
  }

  expect_rules(laid_out)
}

test "a sign breaks where its two lines are most even" {
  expect blocks(boast_slot(4), spell("A LIVING LEGEND")).map(block => block.lines)
    == [[spell("A LIVING LEGEND")], [spell("A LIVING"), spell("LEGEND")]]
}

test "long names and goods take two lines" {
  laid_out = lay_out(
    1,
    Wish {
      name: "The Worshipful Company of Wheelwrights",
      goods: "second-hand penny farthing bicycles",
    },
    Wish { name: "X", goods: "x" },
  )
  expect laid_out.names[0].lines.size == 2 and laid_out.boasts[0].lines.size == 2
  expect_rules(laid_out)
}

test "seeds whose swell once pushed lettering toward the boundary, or a swash off the mouth" {
  expect_rules(lay_out(each(246, 496, 1166, 1642, 2008, 2884, 3052, 3576, 3882), Wish {}, Wish {}))
}
