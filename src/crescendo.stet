// Sizes the boasts so that each is bigger than the last. Heights are of capitals, in tenths of a
// millimetre.

// Below this, the pen fills in the counters of a fat letter.
pub const least_readable = 65

pub type Height = Int where 0 <= it <= 4200

// The least that the boast at an index can be, and leave room for smaller ones before it.
pub fn least_height(index: Int) -> Int {
  var height = least_readable
  for _ in 0..index { height = (11 * height).ceil_div(10) }
  height
}

// Returns the tallest heights that are within the limits and grow by a tenth or more each time, or
// none if the first would be too small to read.
pub fn heights(limits: [Height]) -> List<Height>? {
  claim if result is some(chosen) {
    chosen.size == limits.size
      and (every i in 0..chosen.size { least_readable <= chosen[i] <= limits[i] })
      and (every i in 1..chosen.size {
        chosen[i] > chosen[i - 1] and 10 * chosen[i] >= 11 * chosen[i - 1]
      })
  }

  // Limits that already make a readable crescendo are never cut or refused.
  claim if limits.all(limit => limit >= least_readable)
      and (every i in 1..limits.size { 10 * limits[i] >= 11 * limits[i - 1] }) {
    result is some(chosen) and chosen == limits
  }

  var chosen = copy limits
  for i in reverse 1..chosen.size { chosen[i - 1] = min(chosen[i - 1], chosen[i] * 10 / 11) }
  if chosen.any(height => height < least_readable) { return none }
  chosen
}

expect heights([100, 130, 200]) == [100, 130, 200]
expect heights([200, 200, 121]) == [100, 110, 121]
expect heights([65, 72]) == [65, 72]
expect heights([65, 71]) is none

test "the least heights make a crescendo, and none of them could be less" {
  var least: List<Height> = List.filled_by(8, i => least_height(i))
  expect heights(least) == least
  least[each(0..8)] -= 1
  expect heights(least) is none
}
