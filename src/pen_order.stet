// Orders a layer's strokes so that the plotter spends little time with its pen in the air.
import ./plot { Point, Stroke }

fn hop(from: Point, to: Point) -> Int { (to.x - from.x).pow(2) + (to.y - from.y).pow(2) }

// How many times some strokes draw `line`, forward or backward.
spec fn times_drawn(strokes: [Stroke], line: [Point]) -> Int {
  strokes.count(stroke => stroke == line or stroke.reversed() == line)
}

// From the top left corner, always goes to the nearest end of a stroke that's still to be drawn.
pub fn ordered(take strokes: List<Stroke>) -> List<Stroke> {
  claim every line: Stroke { times_drawn(result, line) == times_drawn(old strokes, line) }

  var done = List<Stroke>(), pen = Point { x: plot.pen_width, y: plot.pen_width }
  while strokes.find_min_by(s => min(hop(pen, s[0]), hop(pen, s[s.size - 1]))) is some(nearest) {
    invariant every line: Stroke {
      times_drawn(done, line) + times_drawn(strokes, line) == times_drawn(old strokes, line)
    }

    var next = strokes.swap_remove(nearest)
    if hop(pen, next[next.size - 1]) < hop(pen, next[0]) { next.reverse() }
    pen = next[next.size - 1]
    done.push(next)
  }

  done
}

fn upright(x: plot.X) -> Stroke { [Point { x, y: 100 }, Point { x, y: 900 }] }

expect ordered([upright(300), upright(100), upright(200)])
  == [upright(100), upright(200).reversed(), upright(300)]

test "every stroke is drawn once, forward or backward" (strokes: List<Stroke>) {
  done = ordered(strokes)
  expect done.size == strokes.size
  for stroke in strokes {
    expect done.count(other => other == stroke or other == stroke.reversed())
      == strokes.count(other => other == stroke or other == stroke.reversed())
  }
}
