fn said(file: Str) -> List<Text> {
  Script.parse(file).lines.map(line => "{line.number} {line.place.key()}={line.words}")
}

test "there are twenty numbered keys, written exactly so" {
  for (part, count) in [("boast", 8), ("excuse", 6), ("heckle", 6)] {
    for number in -1..=10 {
      key = "{part} {number}"
      if 1 <= number <= count {
        expect said("{key}: ha") == ["1 {key}=HA"]
      } else {
        expect said("{key}: ha") fails BadLine { number: 1, problem: :unknown_key }
      }
    }
  }

  for key in ["Boast 1", "boast  1", "boast\t1", "boast 01", "boast +1", "boast1", "boast", ""] {
    expect said("{key}: ha") fails BadLine { number: 1, problem: :unknown_key }
  }
}

test "each shop has a key for its address, written exactly so" {
  expect said("brown address: 3 Café Row,  Oxford!\n  black address : Open 9:30 *")
    == ["1 brown address=3 CAFÉ ROW, OXFORD!", "2 black address=OPEN 9:30 *"]
  for key in ["address", "address 1", "black address 1", "Black address", "black  address"] {
    expect said("{key}: ha") fails BadLine { number: 1, problem: :unknown_key }
  }
}

test "spaces, blank lines, comments, a byte-order mark and Windows line ends are ignored" {
  file =
    "\u{feff}# a: b\r\nboast 8: Fly\r\n \r\n\t boast 2 :  Déjà \u{a0} home \r\n  #\r\nheckle 1:Ha"
  expect said(file) == ["2 boast 8=FLY", "4 boast 2=DÉJÀ HOME", "6 heckle 1=HA"]
  expect said("\u{feff}boast 1: Hi") == ["1 boast 1=HI"]
  expect said(each("", "\u{feff}", "\n\n", "# boast 1: Hi")) == []
}

expect said("excuse 3: Gradient 1:50 *5*") == ["1 excuse 3=GRADIENT 1:50 *5*"]
expect said("boast 6: ***\nheckle 6: Ha!\nboast 5: Wow!").size == 3

test "the first badly written line is refused, and every line is counted" {
  (line, problem): (Str, Problem) = each(
    ("boast 1 Keen", Problem.no_colon),
    ("cry 1: Keen", Problem.unknown_key),
    ("boast 2: Keen", Problem.key_used_again(:boast(1))),
    ("boast 1: \u{a0}\r", Problem.no_words),
    ("heckle 1: * **", Problem.no_words),
    ("black address:", Problem.no_words),
    ("brown address: * **", Problem.no_words),
    ("excuse 1: Keen # really", Problem.unpaintable(Unpaintable { character: '#' })),
    ("boast 1: Việt", Problem.unpaintable(Unpaintable { character: 'Ệ' })),
    ("boast 7: Mine!", Problem.cry_with_mark),
    ("boast 8: No! Mine", Problem.cry_with_mark),
  )
  _ = said("# Ours\n\r\nboast 2: Keen\n{line}\nalso bad") catch bad {
    expect bad == BadLine { number: 4, problem }
    return
  }

  panic("the line wasn't refused")
}

test "bytes that aren't UTF-8 are refused, even in a comment" {
  file = concat(["boast 1: Keen\n", each("boast 2: Caf", "# Caf"), [u8(0xE9)]])
  expect Script.parse(file) fails BadLine { number: 2, problem: :not_utf8 }
}

test "any bytes after a key are read, or refused on a line that's there" (rest: List<u8>) {
  script = Script.parse(concat(["boast 1:", rest])) catch bad {
    expect 1 <= bad.number <= 1 + endings.sum(ending => rest.utf8_lossy().count(ending))
    return
  }

  expect not spell(script.lines[0].words).is_empty()
}

const endings: List<Text> = ["\n", "\r", "\r\n", "\u{b}", "\u{c}", "\u{85}", "\u{2028}", "\u{2029}"]

test "any mix of line ends gives each line its own words and number" (lines: List<(u8, u8)>) {
  var file = "", meant = List<Text>()
  for i, (kind, pick) in lines {
    ending = endings[Int(pick) % endings.size]
    if kind % 3 == 0 and meant.size < places.size {
      // Å ends in the same byte as U+0085, and ’ starts like U+2028.
      key = places[meant.size].key()
      file += "{key}: l’Å"
      meant.push("{i + 1} {key}=L’Å")
    } else if kind % 3 == 1 or (file.ends_with("\r") and ending == "\n") {
      file += "# boast 1: …"
    }

    file += ending
  }

  expect said(file) == meant
  expect Script.parse(concat([file, [u8(0x85)]])) fails BadLine { problem: :not_utf8, .. }
  _ = said(file + "oops") catch bad {
    expect bad == BadLine { number: lines.size + 1, problem: :no_colon }
    return
  }

  panic("the last line wasn't refused")
}

test "two line ends in a row count as two, unless they're CR and LF" {
  (first, second) = (each(endings), each(endings))
  number = if first + second == "\r\n" { 2 } else { 3 }
  expect said("# Ours{first}{second}boast 1: Hi") == ["{number} boast 1=HI"]
}

test "no other character ends a line" {
  for code in 0..0x3100 {
    character = "{Char.of(u32(code)) else panic("these are all characters")}"
    expect said("#{character}boast 1: Hi").is_empty() != endings.has(character)
  }
}
