import /test/samples { repertoire }
import ./course

test "a straight line has the small print's own gaps, in proportion to its height" {
  (height, letters, words) = each((2.35, 0.65, 1.75), (4.7, 1.3, 3.5))
  stems = straight_line("II I", height)
  expect stems.size == 3
  for i, x in [0.0, letters, letters + words] {
    expect stems[i].size == 2
    expect (stems[i][0] - at(x, 0.0)).length() < 1e-9
    expect (stems[i][1] - at(x, -height)).length() < 1e-9
  }
}

// How near the middles of two letters' strokes come.
fn distance_between(first: [Curve], second: [Curve]) -> F64 {
  var nearest = F64.infinity()
  for (ends, others) in [(first, second), (second, first)] {
    for spot in ends.flat_map(stroke => stroke) {
      for other in others {
        for i in 1..other.size {
          nearest = min(nearest, geometry.distance_to_step(spot, other[i - 1], other[i]))
        }
      }
    }
  }

  nearest
}

test "at their tightest, in the tightest curl, letters don't touch and words stay distinct" {
  set_time_limit(300s)
  characters = "{repertoire}ÅÇÏÑ".char_list()
  first = each(characters)
  arm = course.Lobe { round: :first, top: 0.0, bottom: 40.0 }.eddy().coil(:inner).middle()
  curl = resampled(arm[200..], 0.02)
  count = skeleton(spell("{first}")[0][0].shape()).size
  for second in characters {
    // The pen is 0.25 mm wide, and a space has to be over twice the usual gap between letters.
    for (text, least) in [("{first}{second}", 0.3), ("{first} {second}", 2.0 * letter_gap)] {
      var start = curl.size - whole(0.95 * text_width(text) / 0.02)
      while room_along(curl[start - 1..]) < 0.95 * text_width(text) { start -= 1 }
      for squash in [1.0, 0.72] {
        strokes = curved_line(text, curl[start..], squash)
        expect distance_between(strokes[..count], strokes[count..]) > least
      }
    }
  }
}
