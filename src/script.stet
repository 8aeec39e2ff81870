// A script says what goes in each place on the sheet, in lines like "boast 3: No hill too steep".
import ./course { Round }

// The boaster's arm of an eddy holds an excuse, and its rival's holds a heckle.
pub type Part = boast | excuse | heckle

// `index` counts the boasts downstream, from 0.
pub data Place { part: Part, index: Int }

pub fn Place.key(self) -> Text { "{@part.name} {@index + 1}" }

// The last two boasts are the cries, which have no eddy.
pub const places: List<Place> = Round.all.flat_map(round => Part.all.map(part => Place {
  part,
  index: Int(round),
})) + [Place { part: :boast, index: 6 }, Place { part: :boast, index: 7 }]
