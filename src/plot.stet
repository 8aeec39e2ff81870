// What the plotter draws, and the rule that keeps its two inks apart. Lengths here are whole
// hundredths of a millimetre, just as they're written to the file, so nothing is rounded after the
// rule has been checked.

pub const units_per_mm = 100
pub const sheet_width = 29_700  // A3, upright
pub const sheet_height = 42_000
pub const pen_width = 25

// The least distance between the middles of a black line and a brown one. It leaves 0.3 mm of
// bare paper, for ink that bleeds and for pens that don't quite line up.
pub const clearance = 55

pub type Ink = black | brown

pub fn Ink.rival(self) -> Ink {
  if self == :black { :brown } else { :black }
}

// A point can't be so near the edge that the pen's tip would leave the sheet.
pub type X = Int where pen_width <= it <= sheet_width - pen_width
pub type Y = Int where pen_width <= it <= sheet_height - pen_width
pub data Point { x: X, y: Y }

// The pen comes down at the first point, moves straight to each of the others, and lifts.
pub type Stroke = List<Point> where it.size >= 2

pub type Plot { pub readonly black: List<Stroke>, pub readonly brown: List<Stroke> }
  claim layers_are_apart(@black, @brown)

// Returns none if the inks come too close anywhere.
pub fn Plot.of(take black: List<Stroke>, take brown: List<Stroke>) -> Plot? {
  claim (result is not none) == layers_are_apart(old black, old brown)
  claim if result is some(plot) { plot.black == old black and plot.brown == old brown }

  if not all_apart(moves(black), moves(brown)) { return none }
  Plot { black, brown }
}

pub fn Plot.layer(self, ink: Ink) -> [Stroke] {
  if ink == :black { @black } else { @brown }
}

// One straight move of a pen that's on the paper.
data Move { from: Point, to: Point }

spec fn move_at(stroke: [Point], i: Int) -> Move {
  require 1 <= i < stroke.size

  Move { from: stroke[i - 1], to: stroke[i] }
}

spec fn layers_are_apart(black: [Stroke], brown: [Stroke]) -> Bool {
  every one in black {
    every other in brown {
      every i in 1..one.size {
        every j in 1..other.size { are_apart(move_at(one, i), move_at(other, j)) }
      }
    }
  }
}

fn moves(strokes: [Stroke]) -> List<Move> {
  claim every stroke in strokes {
    every i in 1..stroke.size { result.has(move_at(stroke, i)) }
  }

  claim every move in result {
    any stroke in strokes {
      any i in 1..stroke.size { move == move_at(stroke, i) }
    }
  }

  var found = List<Move>()
  for stroke in strokes {
    for i in 1..stroke.size { found.push(Move { from: stroke[i - 1], to: stroke[i] }) }
  }

  found
}

type Slope = Int where -sheet_height <= it <= sheet_height

// Whether, looking along (dx, dy), all of `b` lies beyond all of `a`, by the clearance or more.
fn is_beyond(a: Move, b: Move, dx: Slope, dy: Slope) -> Bool {
  a_end = max(dx * a.from.x + dy * a.from.y, dx * a.to.x + dy * a.to.y)
  b_start = min(dx * b.from.x + dy * b.from.y, dx * b.to.x + dy * b.to.y)
  (dx != 0 or dy != 0) and b_start - a_end >= clearance * (dx.abs() + dy.abs())
}

fn is_split_along(a: Move, b: Move, dx: Slope, dy: Slope) -> Bool {
  is_beyond(a, b, dx, dy) or is_beyond(b, a, dx, dy)
}

// Whether a strip of paper runs between two moves. If one does, then one runs along an edge of the
// sheet or along one of the moves.
fn are_apart(a: Move, b: Move) -> Bool {
  is_split_along(a, b, 1, 0)
    or is_split_along(a, b, 0, 1)
    or is_split_along(a, b, a.to.y - a.from.y, a.from.x - a.to.x)
    or is_split_along(a, b, b.to.y - b.from.y, b.from.x - b.to.x)
}

data Bounds { left: Int, right: Int, top: Int, bottom: Int }

fn Bounds.holds(self, point: Point) -> Bool {
  @left <= point.x <= @right and @top <= point.y <= @bottom
}

fn Bounds.is_far_from(self, move: Move) -> Bool {
  max(move.from.x, move.to.x) + clearance <= @left
    or min(move.from.x, move.to.x) - clearance >= @right
    or max(move.from.y, move.to.y) + clearance <= @top
    or min(move.from.y, move.to.y) - clearance >= @bottom
}

fn bounds_of(run: [Move]) -> Bounds {
  claim every move in run { result.holds(move.from) and result.holds(move.to) }

  var left = sheet_width, right = 0, top = sheet_height, bottom = 0
  for move in run {
    left = min(left, min(move.from.x, move.to.x))
    right = max(right, max(move.from.x, move.to.x))
    top = min(top, min(move.from.y, move.to.y))
    bottom = max(bottom, max(move.from.y, move.to.y))
  }

  Bounds { left, right, top, bottom }
}

// Moves that follow each other lie close together, so halving the run soon leaves few rivals near
// it.
fn all_apart(run: [Move], rivals: [Move]) -> Bool {
  claim result == every move in run {
    every rival in rivals { are_apart(move, rival) }
  }

  if run.size <= 4 or rivals.is_empty() {
    return run.all(move => rivals.all(rival => are_apart(move, rival)))
  }

  bounds = bounds_of(run)
  near = rivals.filter(rival => not bounds.is_far_from(rival))
  half = run.size / 2
  all_apart(run[..half], near) and all_apart(run[half..], near)
}

// A coordinate of the spot that's `step` out of `steps` of the way along a move, times `steps`.
spec fn along(from: Int, to: Int, step: Int, steps: Int) -> Int {
  from * (steps - step) + to * step
}

spec fn spots_are_clear(a: Move, b: Move, a_step: Int, b_step: Int, steps: Int) -> Bool {
  across = along(b.from.x, b.to.x, b_step, steps) - along(a.from.x, a.to.x, a_step, steps)
  down = along(b.from.y, b.to.y, b_step, steps) - along(a.from.y, a.to.y, a_step, steps)
  across.abs() >= clearance * steps or down.abs() >= clearance * steps
}

// The harm that `are_apart` has to rule out: wherever each pen is along its move, and not just at
// the ends, the two are at least the clearance apart.
pub proof fn pens_never_meet(a: Move, b: Move, a_step: Int, b_step: Int, steps: Int) {
  require are_apart(a, b), steps > 0, 0 <= a_step <= steps, 0 <= b_step <= steps
  claim spots_are_clear(a, b, a_step, b_step, steps)

  for_either_order(a, b, 1, 0, a_step, b_step, steps)
  for_either_order(a, b, 0, 1, a_step, b_step, steps)
  for_either_order(a, b, a.to.y - a.from.y, a.from.x - a.to.x, a_step, b_step, steps)
  for_either_order(a, b, b.to.y - b.from.y, b.from.x - b.to.x, a_step, b_step, steps)
}

proof fn for_either_order(
  a: Move,
  b: Move,
  dx: Slope,
  dy: Slope,
  a_step: Int,
  b_step: Int,
  steps: Int,
) {
  require steps > 0, 0 <= a_step <= steps, 0 <= b_step <= steps
  claim if is_split_along(a, b, dx, dy) { spots_are_clear(a, b, a_step, b_step, steps) }

  if is_beyond(a, b, dx, dy) { beyond_is_clear(a, b, dx, dy, a_step, b_step, steps) }
  if is_beyond(b, a, dx, dy) { beyond_is_clear(b, a, dx, dy, b_step, a_step, steps) }
}

proof fn beyond_is_clear(
  a: Move,
  b: Move,
  dx: Slope,
  dy: Slope,
  a_step: Int,
  b_step: Int,
  steps: Int,
) {
  require is_beyond(a, b, dx, dy), steps > 0, 0 <= a_step <= steps, 0 <= b_step <= steps
  claim spots_are_clear(a, b, a_step, b_step, steps)

  spec a_end = max(dx * a.from.x + dy * a.from.y, dx * a.to.x + dy * a.to.y)
  spec b_start = min(dx * b.from.x + dy * b.from.y, dx * b.to.x + dy * b.to.y)
  stays_between_ends(dx * a.from.x + dy * a.from.y, dx * a.to.x + dy * a.to.y, a_step, steps)
  stays_between_ends(dx * b.from.x + dy * b.from.y, dx * b.to.x + dy * b.to.y, b_step, steps)
  spec across = along(b.from.x, b.to.x, b_step, steps) - along(a.from.x, a.to.x, a_step, steps)
  spec down = along(b.from.y, b.to.y, b_step, steps) - along(a.from.y, a.to.y, a_step, steps)
  far_along_is_far(dx, dy, across, down, b_start - a_end, steps)
}

proof fn stays_between_ends(from: Int, to: Int, step: Int, steps: Int) {
  require 0 <= step <= steps
  claim min(from, to) * steps <= along(from, to, step, steps) <= max(from, to) * steps
}

proof fn far_along_is_far(dx: Int, dy: Int, across: Int, down: Int, gap: Int, steps: Int) {
  require dx != 0 or dy != 0, steps > 0, gap >= clearance * (dx.abs() + dy.abs())
  require dx * across + dy * down >= gap * steps
  claim across.abs() >= clearance * steps or down.abs() >= clearance * steps
}
