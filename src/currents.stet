// The water, as a stream function: a height at each spot, whose contours are the current lines.
// It's 0 on the boundary, and grows toward each bank, positive in black water and negative in
// brown. So the same lines run the whole way down, and bunch wherever their river is squeezed.
import math { tau }
import random { Rng }
import ./course { Course, mouth_y, push, sheet_size, source_y }
import ./geometry { Curve, Vec, at, ease, mix, resampled, whole }
import ./grid { Frame, Grid }
import ./last_mark
import ./plot { Ink }
import ./pool { Pool, settle }
import ./small_print { Print }

pub const line_count = 32  // in each river

// Lines this far apart leave just a hair of paper between them, and so look solid.
pub const tight_spacing = 0.33

// Each river's first line keeps this far from the boundary, whatever else happens.
const shore_gap = 0.5

// The first lines hug the boundary in a tight band, which ends at this height.
pub const shore_height = 3.5
pub const shore_width = shore_gap + (shore_height - 1.0) * tight_spacing

// The exact distance to the boundary is only needed, and only known, this far out.
const near = 7.0

fn water_frame(cell: F64) -> Frame {
  Frame.covering(at(0.0, source_y), at(sheet_size.x, mouth_y), cell)
}

// About the distance to a curve, but without the creases that a true distance has halfway between
// two stretches of it, which would put kinks in the currents.
fn soft_distances(curve: Curve) -> Grid {
  step = 2.0
  spots = resampled(curve, step)
  Grid.of(water_frame(1.25), spot => {
    var pull = 0.0
    for other in spots {
      pull += step / ((spot - other).length_squared() + 0.5).powi(2)
    }

    // A straight line pulls with a quarter of tau over its distance cubed.
    (tau / 4.0 / pull).cbrt()
  })
}

data Ripple { wave: Vec, phase: F64 }

fn choose_ripples(edit rng: Rng) -> List<Ripple> {
  List.filled_by(7, _ => Ripple {
    wave: geometry.heading(tau * rng.float()) * (tau / mix(24.0, 60.0, rng.float())),
    phase: tau * rng.float(),
  })
}

// Lines crowd toward the boundary and the bank, and leave slack water between for the lettering.
fn share_of_flow(from_shore: F64, from_bank: F64) -> F64 {
  inner = from_shore / (1.0 + from_shore / 60.0)
  outer = from_bank / (1.0 + from_bank / 28.0)
  inner / (inner + outer)
}

pub data Water {
  // The distance to the boundary, negative in brown water.
  offshore: Grid,
  // How much the stream function has grown since the shore's band.
  flow: Grid,
}

// The currents turn back before they reach any small print, and part around the last mark.
pub fn Water.of(river: Course, prints: [Print], edit rng: Rng) -> Water {
  offshore = Grid.signed_distances(water_frame(0.4), river.boundary, near)
  soft = soft_distances(river.boundary)
  from_print = Ink.all.map(ink => {
    tracks = prints.filter(print => print.arm.ink() == ink).map(print => print.track)
    Grid.distances(water_frame(0.4), tracks, near)
  })

  ripples = choose_ripples(edit rng)
  flow = Grid.of(water_frame(0.4), spot => {
    signed = offshore.sample(spot)
    ink: Ink = if signed > 0.0 { :black } else { :brown }
    distance = mix(signed.abs(), soft.sample(spot), ease(2.0, near, signed.abs()))
    from_bank = (spot.x - river.bank(ink, spot.y)) * push(ink)
    openness = ease(2.2, near, from_print[Int(ink)].sample(spot))
      * ease(2.5, 13.0, -last_mark.depth(spot - at(-1.0, 1.0)))
    share = share_of_flow(openness * max(distance - shore_width, 0.0), max(from_bank, -3.0))
    chop = ripples.sum(ripple => (ripple.wave.dot(spot) + ripple.phase).sin())
    calm = ease(2.0, 22.0, min(distance, from_bank))
    share * (F64(line_count) - shore_height) + 0.09 * chop * calm * openness
  })

  Water { offshore, flow }
}

// The band with which an ink draws the far side of its rival's bank. With the band along the
// boundary, it closes the rival's silhouette.
pub fn far_shore(river: Course, ink: Ink) -> List<Curve> {
  bank = List.filled_by(whole(2.0 * (mouth_y - source_y)) + 1, i => {
    y = source_y + F64(i) / 2.0
    slope = (river.bank(ink.rival(), y + 0.01) - river.bank(ink.rival(), y - 0.01)) / 0.02
    (at(river.bank(ink.rival(), y), y), at(1.0, -slope).normalize_or_zero() * push(ink))
  })

  List.filled_by(whole(shore_height), line => {
    bank.map(((spot, landward)) => spot + landward * (2.0 * shore_gap + F64(line) * tight_spacing))
  })
}

// Levels the water under some lettering. Most currents then swerve around the letters, hugging
// their outlines, though a few still run through them.
pub fn Water.make_way(edit self, is_lettered: pure fn(Vec) -> Bool) {
  frame = @flow.frame
  cover = Grid.of(frame, spot => if is_lettered(spot) { 1.0 } else { 0.0 })
  covered_flow = Grid.of(frame, spot => cover.sample(spot) * @flow.sample(spot)).blurred(16.0)
  covered_area = cover.blurred(16.0)
  halo = cover.blurred(5.0)
  @flow = Grid.of(frame, spot => {
    flow = @flow.sample(spot)
    pull =
      0.7 * ease(0.0, 0.5, halo.sample(spot)) * ease(shore_width, 5.0, @offshore.sample(spot).abs())
    if pull == 0.0 {
      flow
    } else {
      mix(flow, covered_flow.sample(spot) / covered_area.sample(spot), pull)
    }
  })
}

// How high relief that touches the boundary may be, so that it rises no faster than the shore's
// band.
pub fn Water.headroom(self, spot: Vec) -> F64 {
  (@offshore.sample(spot).abs() - shore_width) / tight_spacing
}

// The stream function, finely enough to trace, with `pools` levelled and `relief` added on top.
pub fn Water.surface(self, pools: [Pool], relief: pure fn(Vec) -> F64) -> Grid {
  // The last line is the bank, and the land beyond is flat.
  var open_water = Grid.of(water_frame(0.125), spot => {
    min(shore_height + @flow.sample(spot), F64(line_count) + 0.5)
  })

  settle(edit open_water, pools)
  Grid.of(open_water.frame, spot => {
    signed = @offshore.sample(spot)
    distance = signed.abs()
    height = if distance < shore_gap {
      distance / shore_gap
    } else if distance < shore_width {
      1.0 + (distance - shore_gap) / tight_spacing
    } else {
      open_water.sample(spot) + relief(spot)
    }

    height.copysign(signed)
  })
}
