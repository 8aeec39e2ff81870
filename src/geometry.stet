// Points and curves on the sheet, in millimetres from its top left corner.
import vectors { Vec2, vec2 }

pub type Vec = Vec2<F64>

// A curve is the straight steps between its points.
pub type Curve = List<Vec>

pub fn at(x: F64, y: F64) -> Vec { vec2(x, y) }

// Since y runs down the sheet, a growing angle turns clockwise.
pub fn heading(angle: F64) -> Vec { at(angle.cos(), angle.sin()) }

pub fn mix(from: F64, to: F64, share: F64) -> F64 { from + (to - from) * share }

// Rises smoothly from 0 at `low` to 1 at `high`.
pub fn ease(low: F64, high: F64, x: F64) -> F64 {
  t = ((x - low) / (high - low)).clamp(0.0, 1.0)
  t * t * (3.0 - 2.0 * t)
}

pub fn whole(x: F64) -> Int { x.floor().to_int() else panic("a length isn't finite") }

// How far from `from` to `to`, as a share of the way, the spot nearest to `point` is.
pub fn nearest_share(point: Vec, from: Vec, to: Vec) -> F64 {
  step = to - from
  size = step.length_squared()
  if size == 0.0 { 0.0 } else { ((point - from).dot(step) / size).clamp(0.0, 1.0) }
}

pub fn distance_to_step(point: Vec, from: Vec, to: Vec) -> F64 {
  (point - from.mix(to, nearest_share(point, from, to))).length()
}

pub fn length(curve: [Vec]) -> F64 {
  var total = 0.0
  for i in 1..curve.size { total += (curve[i] - curve[i - 1]).length() }
  total
}

// The area inside a loop, which is negative if the loop runs anticlockwise.
pub fn signed_area(curve: [Vec]) -> F64 {
  var total = 0.0
  for i in 1..curve.size { total += curve[i - 1].cross(curve[i]) }
  total / 2.0
}

// Drops the points that the curve can do without, and strays no further than `tolerance` from them.
pub fn simplified(curve: [Vec], tolerance: F64) -> Curve {
  require curve.size >= 2

  var kept: Curve = [curve[0]], pending: List<(Int, Int)> = [(0, curve.size - 1)]
  while pending.pop() is some((first, last)) {
    var worst = first, worst_distance = tolerance
    for i in first + 1..last {
      distance = distance_to_step(curve[i], curve[first], curve[last])
      if distance > worst_distance { (worst, worst_distance) = (i, distance) }
    }

    if worst == first {
      kept.push(curve[last])
    } else {
      pending.push((worst, last))
      pending.push((first, worst))
    }
  }

  kept
}

// A cubic Bézier curve, without its first point, so that it can be added to a curve that ends
// there.
pub fn bend(from: Vec, first: Vec, second: Vec, to: Vec, steps: Size) -> Curve {
  List.filled_by(steps, i => {
    t = F64(i + 1) / F64(steps)
    middle = first.mix(second, t)
    from.mix(first, t).mix(middle, t).mix(middle.mix(second.mix(to, t), t), t)
  })
}

// The same curve in equal steps, each about `step` long.
pub fn resampled(curve: [Vec], step: F64) -> Curve {
  require curve.size >= 2

  total = length(curve)
  steps = max(whole(total / step + 0.5), 1)
  var even: Curve = [curve[0]], passed = 0.0
  for i in 1..curve.size {
    size = (curve[i] - curve[i - 1]).length()
    while even.size < steps {
      next = total * F64(even.size) / F64(steps)
      if next >= passed + size { break }
      even.push(curve[i - 1].mix(curve[i], (next - passed) / size))
    }

    passed += size
  }

  even + [curve[curve.size - 1]]
}
