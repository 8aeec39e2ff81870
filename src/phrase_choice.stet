// Chooses which of the seed's phrases go in an arm, so as to leave the least of it empty.
import ./single_stroke { text_width, word_gap }

// The indexes of phrases that leave the least of `room` empty. Each phrase is tried as the first,
// followed by any later ones that fit.
fn fullest(widths: [F64], room: F64) -> List<Int> {
  var best = List<Int>(), least_left = room
  for first in 0..widths.size {
    var chosen = List<Int>(), left = room
    for i in first..widths.size {
      if widths[i] <= left {
        chosen.push(i)
        left -= widths[i]
      }
    }

    if left < least_left { (best, least_left) = (chosen, left) }
  }

  best
}

// The opening, and then the phrases from the stock that best fill `room`.
pub fn choose_phrases(opening: [Text], stock: [Text], room: F64) -> List<Text> {
  gap = text_width("*") + 2.0 * word_gap
  left = room + gap - opening.sum(phrase => text_width(phrase) + gap)
  chosen = fullest(stock.map(phrase => text_width(phrase) + gap), left)
  opening + chosen.reversed().map(i => stock[i])
}
