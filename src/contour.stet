// Traces the lines along which a grid has a whole value, by marching squares. Every current line is
// one of these, which is why no current crosses another.
import ./geometry { Curve, Vec, whole }
import ./grid { Grid }

// A line that ends where it began is a loop. Any other runs from edge to edge of the grid.
pub data Contour { level: Int, curve: Curve }

// Where a level crosses the side of a cell that runs right, or down, from a corner.
data Crossing { column: i32, row: i32, runs_down: Bool, level: i32 }

fn Crossing.spot(self, grid: Grid) -> Vec {
  (column, row) = if @runs_down { (@column, @row + 1) } else { (@column + 1, @row) }
  start = grid.corner(@column, @row)
  share = (F64(@level) - start) / (grid.corner(column, row) - start)
  grid.frame.spot(@column, @row).mix(grid.frame.spot(column, row), share)
}

// A cell's sides and corners are both counted clockwise, and side 0 runs right from corner 0.
fn crossing(column: Int, row: Int, side: Int, level: Int) -> Crossing {
  Crossing {
    column: i32(column + Int(side == 1)),
    row: i32(row + Int(side == 2)),
    runs_down: side % 2 == 1,
    level: i32(level),
  }
}

// Maps each crossing to the next along its line. A line keeps the higher ground on its right.
fn links(grid: Grid) -> Map<Crossing, Crossing> {
  var next = Map<Crossing, Crossing>()
  for row in 0..grid.frame.rows - 1 {
    for column in 0..grid.frame.columns - 1 {
      corners = [
        grid.corner(column, row),
        grid.corner(column + 1, row),
        grid.corner(column + 1, row + 1),
        grid.corner(column, row + 1),
      ]
      low = min(min(corners[0], corners[1]), min(corners[2], corners[3]))
      high = max(max(corners[0], corners[1]), max(corners[2], corners[3]))
      for level in whole(low) + 1..=whole(high) {
        for side in 0..4 {
          if exit_side(corners, F64(level), side) is some(exit) {
            next[crossing(column, row, side, level)] = crossing(column, row, exit, level)
          }
        }
      }
    }
  }

  next
}

// The side by which a line leaves the cell, if one comes in by `side`.
fn exit_side(corners: [F64; 4], level: F64, side: Int) -> Int? {
  if corners[side] < level or corners[(side + 1) % 4] >= level { return none }
  may_turn_left = corners[(side + 2) % 4] >= level
  may_turn_right = corners[(side + 3) % 4] < level
  if may_turn_left and may_turn_right {
    // At a saddle, the middle of the cell decides which corners are joined.
    return if corners.sum() >= 4.0 * level { (side + 1) % 4 } else { (side + 3) % 4 }
  }

  (side + if may_turn_left { 1 } else if may_turn_right { 3 } else { 2 }) % 4
}

fn follow(grid: Grid, edit next: Map<Crossing, Crossing>, start: Crossing) -> Contour {
  var curve: Curve = [start.spot(grid)], here = start
  while next.swap_remove(here) is some(ahead) {
    curve.push(ahead.spot(grid))
    here = ahead
  }

  Contour { level: start.level, curve }
}

fn Crossing.is_on_edge(self, grid: Grid) -> Bool {
  if @runs_down {
    @column == 0 or @column == grid.frame.columns - 1
  } else {
    @row == 0 or @row == grid.frame.rows - 1
  }
}

pub fn contours(grid: Grid) -> List<Contour> {
  var next = links(grid), found = List<Contour>()
  starts = next.keys()

  // The lines from the edges go first, so that none is picked up in its middle.
  for start in starts {
    if start.is_on_edge(grid) { found.push(follow(grid, edit next, start)) }
  }

  for start in starts {
    if next.has(start) { found.push(follow(grid, edit next, start)) }
  }

  found
}
