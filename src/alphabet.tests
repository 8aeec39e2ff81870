import /test/samples { repertoire }

test "every character has a skeleton of its own, which stays near its line" {
  all = glyphs(repertoire)
  expect all.size == repertoire.char_count()
  for glyph in all {
    expect all.count(other => other.shape() == glyph.shape()) == 1
    expect glyph.shape().lines.all(line => line.curve.all(spot => -21.0 <= spot.y <= 100.0))
  }
}

test "small letters, curly apostrophes and spare spaces are tidied" {
  expect spell("  pike’s   Straße ") == spell("PIKE'S STRASSE")
  expect spell(" fresh\tfish ") == spell("FRESH FISH")
}

test "an accent is painted on its letter" (word: u8) {
  accented = ["à", "é", "ô", "ñ", "ü", "å", "ç"][Int(word) % 7]
  plain = ["a", "e", "o", "n", "u", "a", "c"][Int(word) % 7]
  expect glyphs(accented).size == 1
  expect glyphs(accented)[0].shape().lines.size > glyphs(plain)[0].shape().lines.size
}

test "a character with no skeleton is refused, and not dropped" {
  expect spell("fish 魚") fails Unpaintable { character: '魚' }
  expect spell("\u{301}") fails Unpaintable { .. }

  // Its two accents would be painted on each other.
  expect spell("ế") fails Unpaintable { .. }
}

test "a refusal names the capital that was typed, and not a part of it" {
  for (first, last) in [(0xC0, 0x24F), (0x370, 0x4FF), (0x1E00, 0x1EFF)] {
    for code in first..=last {
      letter = unicode.nfc("{Char.of(u32(code)) else panic("these are all characters")}")
      if unicode.upper(letter) != letter or letter.char_count() != 1 { continue }
      for word in [letter, "A{letter}É", unicode.nfd(letter)] {
        _ = spell(word) catch Unpaintable(missing) {
          expect "{missing.character}" == letter
          continue
        }
      }
    }
  }
}

test "every recipe is in the alphabet, and each letter takes each accent" {
  for code in 0..0x3000 {
    character = Char.of(u32(code)) else panic("these are all characters")
    expect letters.has(character) == (recipe(character) is not none)
  }

  for letter in letters {
    for accent in Accent.all {
      typed: Text = if accent.mark is some(mark) { "{letter}{mark}" } else { "{letter}" }
      expect glyphs(typed).map(glyph => glyph.shape()) == [Shape.of(letter, accent)]
    }
  }
}
