// A script says what goes in each place on the sheet, in lines like "boast 3: No hill too steep".
import unicode
import ./alphabet { Unpaintable, as_painted, spell, tidy }
import ./place { Place, places }

pub type Problem =
  | not_utf8
  | no_colon
  | unknown_key
  | key_used_again(Place)
  | no_words
  | unpaintable(Unpaintable)
  | cry_with_mark
  | too_long(Place)
  | too_tall(Place)
  | meets_address(earlier_line: Int)

// `number` counts every line of the file, from 1.
pub data BadLine { number: Int, problem: Problem }

pub fn BadLine.message(self) -> Text {
  reason: Text = match @problem {
    :not_utf8 => "this isn't UTF-8 text"
    :no_colon => "there's no colon between a key and its words"
    :unknown_key => "unknown key: use boast 1 to boast 8, excuse 1 to excuse 6, heckle 1 to heckle 6, black address or brown address"
    :key_used_again(place) => "the key {place.key()} is already used"
    :no_words => "there are no words after the key"
    :unpaintable(missing) => missing.message()
    :cry_with_mark => "a cry can't have a '!', since the last one is what they're fighting over"
    :too_long(place) => "{place.key()} is too long to paint readably"
    :too_tall(place) => "the arm for {place.key()} is too narrow here for tails or accents"
    :meets_address(earlier_line) =>
      "this address would run into the one on line {earlier_line}, so shorten one of them"
  }

  "line {@number}: {reason}"
}

pub data Line { number: Int, place: Place, words: Text }

pub fn Line.too_long(self) -> BadLine { BadLine { number: @number, problem: :too_long(@place) } }

pub fn Line.too_tall(self) -> BadLine { BadLine { number: @number, problem: :too_tall(@place) } }

// Of two addresses, the later line is the one that's refused.
pub fn Line.meets(self, other: Line) -> BadLine {
  BadLine {
    number: max(@number, other.number),
    problem: :meets_address(min(@number, other.number)),
  }
}

// No two lines are for the same place. `said` has every phrase of the boasts and the arms, as it's
// painted. It leaves out the addresses, which mustn't change what the seed says.
pub data Script { lines: List<Line> = [], said: Set<Text> = Set() }

pub fn Script.line_for(self, place: Place) -> read Line? {
  @lines.first_where(line => line.place == place)
}

// In an arm or an address, diamonds only separate phrases.
pub fn phrases(words: Str) -> List<Text> {
  words.split('*').map(phrase => as_painted(phrase.trim())).filter(phrase => not phrase.is_empty())
}

// Whether the seed would repeat the script by saying this. It can be several phrases, since a
// shop's name or goods may have a diamond.
pub fn Script.is_echoed_by(self, words: Str) -> Bool {
  phrases(words).any(phrase => @said.has(phrase))
}

fn Script.read_line(edit self, number: Int, bytes: [u8]) {
  text = unicode.trim(bytes.utf8() else fail Problem.not_utf8)
  if text.is_empty() or text.starts_with("#") { return }
  (key, some(typed)) = text.cut(':') else fail Problem.no_colon
  place =
    places.first_where(known => known.key() == unicode.trim(key)) else fail Problem.unknown_key
  if @line_for(place) is not none { fail Problem.key_used_again(place) }

  words = tidy(typed)
  if words.is_empty() or (place is not :boast(_) and phrases(words).is_empty()) {
    fail Problem.no_words
  }

  _ = spell(words) catch missing { fail Problem.unpaintable(missing) }
  if place.is_cry() and words.has('!') { fail Problem.cry_with_mark }
  if place is not :address(_) { @said.extend(phrases(words)) }
  @lines.push(Line { number, place, words })
}

// How many bytes of a line end are at the start of `rest`, or 0 if it doesn't start with one.
fn line_end_size(rest: [u8]) -> Int {
  match rest {
    ['\r', '\n', ..] => 2
    ['\n' | '\r' | 0x0B | 0x0C, ..] => 1  // with the vertical tab and the form feed
    [0xC2, 0x85, ..] => 2                 // U+0085
    [0xE2, 0x80, 0xA8 | 0xA9, ..] => 3    // U+2028 and U+2029
    else => 0
  }
}

// This splits bytes, so that a line that isn't UTF-8 can be refused by its number.
fn split_lines(file: [u8]) -> List<[u8]> {
  var lines = List<[u8]>(), start = 0, at = 0
  while at < file.size {
    size = line_end_size(file[at..])
    if size > 0 {
      lines.push(file[start..at])
      start = at + size
    }

    at += max(size, 1)
  }

  lines.push(file[start..])
  lines
}

// Fails at the first line that's badly written.
pub fn Script.parse(file: [u8]) -> Script {
  var script = Script {}
  for i, bytes in split_lines(file.strip_prefix("\u{feff}") else file) {
    script.read_line(i + 1, bytes) catch problem { fail BadLine { number: i + 1, problem } }
  }

  script
}
