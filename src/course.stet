// The river's course: its two banks, and the boundary between the inks, which swings from side to
// side in one lobe for each boast. Black has the left bank, and brown the right.
//
// Lobes are laid out in level rows. The `Swell` then lifts and drops them, lettering and all.
import math { pi, tau }
import random { Rng }
import ./eddy { Coil, Eddy }
import ./geometry { Curve, Vec, at, bend, ease, mix, resampled, whole }
import ./last_mark
import ./plot { Ink }

pub const sheet_size =
  at(F64(plot.sheet_width / plot.units_per_mm), F64(plot.sheet_height / plot.units_per_mm))

pub const middle = sheet_size.x / 2.0
pub const source_y = 10.0
pub const mouth_y = sheet_size.y - 10.0
pub const first_lobe_top = 36.0
pub const last_lobe_bottom = last_mark.top - 10.0
pub const cries_y = 369.0

const arm_width = 6.5

// Each lobe reaches further past the middle than the last, in a channel that widens to hold it.
// `root` is how far the lobe's own bank is from the middle, and `narrows` is the room that it
// leaves between its tip and the other bank.
pub table Round | ink: Ink | tip: F64 | radius: F64 | root: F64 | narrows: F64 {
  first         | :black   | 80.0     | 20.0        | 116.0     | 44.0
  second        | :brown   | 89.0     | 21.5        | 118.0     | 39.0
  third         | :black   | 98.0     | 23.0        | 121.0     | 34.0
  fourth        | :brown   | 106.0    | 24.5        | 124.0     | 29.0
  fifth         | :black   | 113.0    | 26.0        | 127.0     | 24.0
  sixth         | :brown   | 119.0    | 27.5        | 130.0     | 20.0
}

// The way that an ink shoves: 1 for right, and -1 for left.
pub fn push(ink: Ink) -> F64 {
  if ink == :black { 1.0 } else { -1.0 }
}

// How far past the middle the open water of a lobe ends.
pub fn Round.eddy_start(self) -> F64 { @tip - 2.0 * @radius + arm_width }

// A lobe needs this much height for the boundary to turn as it leaves the eddy.
pub fn Round.least_height(self) -> F64 { 1.4 * @radius + 8.5 }

pub data Lobe { round: Round, top: F64, bottom: F64 }

pub fn Lobe.middle_y(self) -> F64 { (@top + @bottom) / 2.0 }

// Black curls down from its upper edge and brown curls up from its lower one, so all turn
// clockwise.
pub fn Lobe.eddy(self) -> Eddy {
  way = push(@round.ink)
  radius = @round.radius
  edge = if @round.ink == :black { @top } else { @bottom }
  Eddy {
    centre: at(middle + way * (@round.tip - radius + arm_width / 2.0), edge + way * radius),
    radius,
    arm_width,
    mouth: -way * pi / 2.0 - arm_width / (pi * radius),  // where the spiral runs level
  }
}

// The boundary around a lobe's tip, from its upper edge to its lower one.
fn Lobe.curl(self) -> Curve {
  var curve = @eddy().boundary()
  way = push(@round.ink)
  exit = curve[curve.size - 1]
  outward = (exit - curve[curve.size - 2]).normalize_or_zero()
  edge = if @round.ink == :black { @bottom } else { @top }
  drop = (edge - exit.y).abs()
  run = 6.0 + 0.4 * drop
  landing = at(exit.x - way * run, edge)
  curve += bend(
    exit,
    exit + outward * (0.7 * drop),
    landing + at(way * 0.85 * run, 0.0),
    landing,
    30,
  )
  if @round.ink == :black { curve } else { curve.reversed() }
}

pub data Swell { height: F64, wavelength: F64, phase: F64, drift: F64, tilt: F64 }

pub const still_water = Swell { height: 0.0, wavelength: 1.0, phase: 0.0, drift: 0.0, tilt: 0.0 }

pub fn Swell.choose(edit rng: Rng) -> Swell {
  Swell {
    height: mix(3.5, 7.5, rng.float()),
    wavelength: mix(165.0, 270.0, rng.float()),
    phase: tau * rng.float(),
    drift: mix(0.005, 0.011, rng.float()) * if rng.chance(0.5) { 1.0 } else { -1.0 },
    tilt: mix(-0.07, 0.07, rng.float()),
  }
}

// How far a spot moves down the sheet. The swell dies away toward the source and the mouth, and
// leaves the last mark standing straight. It has to change slowly down the sheet, or a lobe's edges
// would close in on its lettering.
pub fn Swell.drop(self, spot: Vec) -> F64 {
  strength = ease(source_y, source_y + 110.0, spot.y) * ease(mouth_y, mouth_y - 90.0, spot.y)
  beside_mark = ease(150.0, last_lobe_bottom, spot.y) * ease(90.0, 16.0, (spot.x - middle).abs())
  wave = @height * (tau * spot.x / @wavelength + @phase + @drift * spot.y).sin()
  (1.0 - beside_mark) * strength * (wave + @tilt * (spot.x - middle))
}

pub fn Swell.greatest_drop(self) -> F64 { @height + @tilt.abs() * middle }

pub fn Swell.carry(self, curve: [Vec]) -> Curve { curve.map(spot => spot + at(0.0, @drop(spot))) }

// The curve that the middles of an arm's letters follow on the sheet.
pub fn Swell.track(self, coil: Coil) -> Curve { @carry(coil.middle()) }

pub data Course { lobes: List<Lobe>, swell: Swell, boundary: Curve }

// Adds a smooth step to `to`. The directions are how the curve leaves and arrives.
fn join(edit curve: Curve, leaving: Vec, arriving: Vec, to: Vec) {
  from = curve[curve.size - 1]
  span = to - from
  first = from + leaving * (0.55 * span.dot(leaving).abs())
  curve += bend(from, first, to - arriving * (0.55 * span.dot(arriving).abs()), to, 60)
}

pub fn Course.of(take lobes: List<Lobe>, swell: Swell) -> Course {
  down = at(0.0, 1.0)
  var curve: Curve = [at(middle, source_y), at(middle, first_lobe_top - 16.0)]
  var leaving = at(1.0, 0.0)
  join(edit curve, down, leaving, at(middle + 20.0, first_lobe_top))
  for lobe in lobes {
    curl = lobe.curl()
    arriving = at(push(lobe.round.ink), 0.0)
    join(edit curve, leaving, arriving, curl[0])
    curve += curl[1..]
    leaving = -arriving
  }

  join(edit curve, leaving, at(1.0, 0.0), at(middle - 12.0, last_lobe_bottom))
  join(edit curve, leaving, down, at(middle, last_mark.top - 1.0))
  curve += last_mark.boundary()
  curve.push(at(middle, mouth_y))
  Course { lobes, swell, boundary: swell.carry(resampled(curve, 0.3)) }
}

// How far an ink's own bank is from the middle. It bites in behind each of that ink's lobes, and
// bulges out around each of its rival's.
pub fn Course.half_width(self, ink: Ink, y: F64) -> F64 {
  var width = 126.0, last_y = source_y
  for lobe in @lobes {
    round = lobe.round
    (next, next_y) = if round.ink == ink {
      (round.root, lobe.middle_y())
    } else {
      (round.tip + round.narrows, lobe.eddy().centre.y)
    }

    width = mix(width, next, ease(last_y, next_y, y))
    last_y = next_y
  }

  mix(width, 138.0, ease(last_y, last_y + 50.0, y))
}

pub fn Course.bank(self, ink: Ink, y: F64) -> F64 { middle - push(ink) * @half_width(ink, y) }

// The area between an ink's bank and the boundary, in square millimetres.
pub fn Course.water(self, ink: Ink) -> F64 {
  var area = 0.0
  for y in whole(source_y)..whole(mouth_y) { area += @half_width(ink, F64(y) + 0.5) }
  for i in 1..@boundary.size {
    (from, to) = (@boundary[i - 1], @boundary[i])
    area += push(ink) * ((from.x + to.x) / 2.0 - middle) * (to.y - from.y)
  }

  area
}
