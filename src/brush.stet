// Fleshes out the skeletons with a sign painter's brush. Nothing is inked here. The result is a
// grid of depths: how far inside the paint each spot lies, or if it's negative, how far outside.
import ./alphabet { Glyph, GlyphTable, Line, Serif, Shape, Weight }
import ./geometry { Vec, at, mix, nearest_share }
import ./grid { Grid }
import ./plot { Ink }

// Black letters in an upright Egyptian with square slabs, and brown in a soft, leaning script.
pub data Face { slant: F64, roundness: F64, bracket: F64 }

pub table face(ink: Ink) -> Face {
  :black => Face { slant: 0.0, roundness: 0.1, bracket: 7.0 }
  :brown => Face { slant: 0.2, roundness: 1.0, bracket: 13.0 }
}

// These are in the alphabet's units, and each is half of a width.
const fat = 13.5
pub const hairline = 4.8
const ball = 12.0
const slab_height = 7.5
const beak = at(7.0, 17.0)

// Depths are only kept this far outside the paint, in millimetres.
pub const reach = 1.5

fn line_radius(line: Line, i: Int) -> F64 {
  step = line.curve[min(i + 1, line.curve.size - 1)] - line.curve[max(i - 1, 0)]
  match line.weight {
    :thin => hairline
    :heavy => 0.9 * fat
    :shaded => mix(hairline, fat, step.normalize_or_zero().y.abs().pow(1.6))
  }
}

// The middle of a serif's box, and how far it reaches from there.
fn serif_box(serif: Serif) -> (Vec, Vec) {
  (x, y) = (serif.spot.x, serif.spot.y)
  inset = slab_height - hairline
  match serif.ending {
    :slab => (
      at(x, mix(inset, 100.0 - inset, y / 100.0)),
      at(if serif.weight == :thin { 16.5 } else { fat + 9.0 }, slab_height),
    )
    :beak_up => (at(x, y + beak.y - hairline), beak)
    :beak_down => (at(x, y - beak.y + hairline), beak)
    :beak_both => (serif.spot, at(5.0, 14.0))
    :dot => (serif.spot, at(ball, ball))
    :ball_left => (at(x - ball + hairline, y), at(ball, ball))
    :ball_right => (at(x + ball - hairline, y), at(ball, ball))
  }
}

// The boxes that a shape's paint is made of, each as its middle and how far it reaches from there.
fn patches(shape: Shape) -> List<(Vec, Vec)> {
  var found = shape.serifs.map(serif => serif_box(serif))
  for line in shape.lines {
    for i in 1..line.curve.size {
      steps = if line.curve.size == 2 { 8 } else { 1 }
      for step in 0..=steps {
        spot = line.curve[i - 1].mix(line.curve[i], F64(step) / F64(steps))
        found.push((spot, at(line_radius(line, i), hairline)))
      }
    }
  }

  found
}

const band_count = 5

fn band_at(y: F64) -> Int { (y / 20.0).to_int_clamped(0, band_count - 1) }

// How far left and right a shape's paint goes: overall, and in each of some bands from its foot to
// its head. In a band with no paint, left is beyond right.
pub data Outline { left: F64, right: F64, lefts: [F64; band_count], rights: [F64; band_count] }

fn Outline.around(shape: Shape) -> Outline {
  var lefts = [F64.infinity(); band_count], rights = [-F64.infinity(); band_count]
  for (centre, half) in patches(shape) {
    // The bands overlap, so that a letter also keeps clear of what's just above or below it.
    for band in band_at(centre.y - half.y - 8.0)..=band_at(centre.y + half.y + 8.0) {
      lefts[band] = min(lefts[band], centre.x - half.x)
      rights[band] = max(rights[band], centre.x + half.x)
    }
  }

  left = lefts.min() else panic("there are bands")
  Outline { left, right: rights.max() else panic("there are bands"), lefts, rights }
}

const outlines: GlyphTable<Outline> = GlyphTable.of(glyph => Outline.around(glyph.shape()))

pub fn Outline.of(glyph: Glyph) -> Outline { outlines.get(glyph) }

// How far the next letter can tuck in under or over this one, as the A does after a W.
pub fn Outline.kern(self, next: Outline) -> F64 {
  var room = 26.0
  for band in 0..band_count {
    room = min(room, @right - @rights[band] + next.lefts[band] - next.left)
  }

  0.85 * room
}

// Where a glyph goes on the sheet. `origin` is on the baseline, and `stretch` widens the letters.
pub data Setting { origin: Vec, cap_height: F64, stretch: F64, face: Face }

// A skeleton runs along the middle of its hairlines, so it's a little shorter than the letter.
fn Setting.place(self, spot: Vec) -> Vec {
  rise = mix(hairline, 100.0 - hairline, spot.y / 100.0)
  @origin + at(spot.x * @stretch + (rise - 50.0) * @face.slant, -rise) * (@cap_height / 100.0)
}

// One touch of a round brush that swells or thins as it goes, cut off above `top` and below
// `bottom`.
pub data Dab {
  from: Vec,
  to: Vec,
  from_radius: F64,
  to_radius: F64,
  top: F64 = -F64.infinity(),
  bottom: F64 = F64.infinity(),
}

pub fn Dab.depth(self, spot: Vec) -> F64 {
  // Where the brush swells, the touch that covers a spot best is a little way toward the wide end.
  step = @to - @from
  swelling = (@to_radius - @from_radius) / max(step.length_squared(), 1e-9)
  aside = (spot - @from.mix(@to, nearest_share(spot, @from, @to))).length()
  share = nearest_share(spot + step * (swelling * aside), @from, @to)
  inside = mix(@from_radius, @to_radius, share) - (spot - @from.mix(@to, share)).length()
  min(inside, min(spot.y - @top, @bottom - spot.y))
}

pub fn Dab.paint(self, edit depths: Grid) {
  margin = at(1.0, 1.0) * (max(@from_radius, @to_radius) + reach)
  low = @from.min(@to) - margin
  depths.rework(low, @from.max(@to) + margin, (spot, depth) => max(depth, @depth(spot)))
}

fn paint_line(edit depths: Grid, line: Line, setting: Setting) {
  unit = setting.cap_height / 100.0
  radius = List.filled_by(line.curve.size, i => {
    unit * (hairline + (line_radius(line, i) - hairline) * mix(1.0, setting.stretch, 1.4))
  })

  for i in 1..line.curve.size {
    (from, to) = (setting.place(line.curve[i - 1]), setting.place(line.curve[i]))
    var dab = Dab { from, to, from_radius: radius[i - 1], to_radius: radius[i] }

    // A stem is cut off level, or its round end would stick out of its serif.
    if line.curve.size == 2 and line.weight == :shaded {
      dab.top = min(from.y, to.y) - hairline * unit
      dab.bottom = max(from.y, to.y) + hairline * unit
    }

    dab.paint(edit depths)
  }
}

// The greater of two depths, with a fillet of about `size` in the corner between them.
fn bracketed(a: F64, b: F64, size: F64) -> F64 {
  overlap = max(size - (a - b).abs(), 0.0)
  max(a, b) + overlap * overlap / (4.0 * size)
}

// How far a spot is inside the room that a shape's outline sets aside for it.
fn Setting.depth_in(self, outline: Outline, spot: Vec) -> F64 {
  rise = @origin.y - spot.y
  band = band_at(100.0 * rise / @cap_height)
  x = spot.x - @origin.x - (rise - @cap_height / 2.0) * @face.slant
  unit = @stretch * @cap_height / 100.0
  across = min(x - outline.lefts[band] * unit, outline.rights[band] * unit - x)
  min(across, min(rise, @cap_height - rise))
}

// A serif's fillet stays inside its shape's outline, since that's what letters are spaced by.
fn paint_serif(edit depths: Grid, serif: Serif, outline: Outline, setting: Setting) {
  unit = setting.cap_height / 100.0
  (middle, size) = serif_box(serif)
  centre = setting.place(middle)
  half = at(size.x * setting.stretch, size.y) * unit
  is_ball = serif.ending is :dot | :ball_left | :ball_right
  corner = min(half.x, half.y) * if is_ball { 1.0 } else { setting.face.roundness }
  fillet = min(setting.face.bracket * unit, reach)
  margin = half + at(reach, reach)
  depths.rework(centre - margin, centre + margin, (spot, depth) => {
    offset = spot - centre
    past = at(offset.x + offset.y * setting.face.slant, offset.y).abs() - half + at(corner, corner)
    inside = corner - past.max(at(0.0, 0.0)).length() - min(max(past.x, past.y), 0.0)
    limit = max(inside, setting.depth_in(outline, spot))
    max(depth, min(bracketed(depth, inside, fillet), limit))
  })
}

// Overlapping dabs each know only their own depth, which is too shallow where they join, and would
// leave pale patches there. This measures again from the edge of all the paint.
pub fn even_out(edit depths: Grid) {
  (columns, rows, cell) = (depths.frame.columns, depths.frame.rows, depths.frame.cell)
  edge = F32(2.5 * cell)
  for edit depth in depths.values {
    if depth > edge { depth = F32.infinity() }
  }

  steps = [(1, 0), (0, 1), (1, 1), (-1, 1), (2, 1), (-2, 1), (1, 2), (-1, 2)].map(
    ((x, y)) => (y * columns + x, F32(F64(x).hypot(F64(y)) * cell))
  )
  for way in [1, -1] {
    for count in 0..columns * rows {
      i = if way == 1 { count } else { columns * rows - 1 - count }
      if depths.values[i] <= edge { continue }
      for (offset, distance) in steps {
        before = depths.values[i - way * offset]
        depths.values[i] = min(depths.values[i], max(before + distance, edge + 0.001))
      }
    }
  }
}

pub fn paint_glyph(edit depths: Grid, glyph: Glyph, setting: Setting) {
  for line in glyph.shape().lines { paint_line(edit depths, line, setting) }
  outline = Outline.of(glyph)
  for serif in glyph.shape().serifs { paint_serif(edit depths, serif, outline, setting) }
}
