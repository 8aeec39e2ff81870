// These tests run the real main on a simulated machine. Whole drawings are checked in test/.
import server/scenarios { CommandResult, read_file, run_command, write_file }
import /test/samples {
  bikes_script, bikes_words, brook_words, fibs_script, fibs_words, ford_words, mill_script,
  mother_script, mother_words, pike_words, shops_script, tall_boasts, weir_words,
}

// Drawing and --words refuse alike, and print and save nothing.
fn expect_refusal(arguments: Str, message: Str, file: [u8] = []) {
  scenarios.run(main, autostart: false, () => {
    write_file("bad.txt", file)
    for mode in ["", " --words", " -o saved", " --words -o saved"] {
      expect run_command(arguments + mode)
        == CommandResult { exit_code: 2, stderr: "two-rivers: {message}\n" }
    }

    expect read_file("saved") is none
  })
}

test "a character that can't be painted is named" with scenarios {
  expect_refusal("--brown-sells 魚", "the sign painter has no letter for '魚' (U+9B5A)")
}

test "a letter whose accent can't be painted is named whole" with scenarios {
  expect_refusal("--black Việt", "the sign painter has no letter for 'Ệ' (U+1EC6)")
  expect_refusal("--black Dvořák", "the sign painter has no letter for 'Ř' (U+0158)")
}

test "words that would be unreadable are refused" with scenarios {
  long = "M".repeat(40)
  match each(0..4) {
    0 => expect_refusal("--black {long}", "the black shop's name is too long to paint readably")
    1 => expect_refusal("--brown {long}", "the brown shop's name is too long to paint readably")
    2 => expect_refusal(
      "--black-sells {long} --brown-sells pies",
      "what the black shop sells is too long to paint readably",
    )
    else => expect_refusal(
      "--black-sells pies --brown-sells {long}",
      "what the brown shop sells is too long to paint readably",
    )
  }
}

test "goods that only black was given are blamed on black" with scenarios {
  expect_refusal(
    "--black-sells Donaudampfschifffahrtsgesellschaft",
    "what the black shop sells is too long to paint readably",
  )
}

test "goods that only brown was given are blamed on brown" with scenarios {
  expect_refusal(
    "--seed 14 --brown-sells {"M".repeat(40)}",
    "what the brown shop sells is too long to paint readably",
  )
}

test "a refusal blames the one option that's too long, whatever else is given" with scenarios {
  options = [
    ("--black", "the black shop's name"),
    ("--brown", "the brown shop's name"),
    ("--black-sells", "what the black shop sells"),
    ("--brown-sells", "what the brown shop sells"),
  ]
  (culprit, blamed) = each(options)
  var arguments = "--seed {each(1, 2)} {culprit} {"M".repeat(40)}"
  for (option, _) in options {
    if option != culprit and each(false, true) { arguments += " {option} pies" }
  }

  expect_refusal(arguments, "{blamed} is too long to paint readably")
}

test "a blank name is refused" with scenarios {
  scenarios.run(main, autostart: false, () => {
    refused = run_command("--black=")
    expect refused.exit_code == 2 and refused.stderr.contains("can't be blank")
  })
}

test "--words prints or saves all that the sheet says, whatever the layer" with scenarios {
  scenarios.run(main, autostart: false, () => {
    expect run_command("--seed 14 --words") == CommandResult { stdout: brook_words }
    expect run_command("--seed 14 --words --layer brown") == CommandResult { stdout: brook_words }
    expect run_command("--seed 14 --words -o words.txt") == CommandResult {}
    expect read_file("words.txt") == brook_words
  })
}

test "words that can't be saved give exit code 3" with scenarios {
  scenarios.run(main, autostart: false, () => {
    expect run_command("--seed 14 --words -o missing/words.txt") == CommandResult {
      exit_code: 3,
      stderr: "two-rivers: \"missing/words.txt\": no such file or folder\n",
    }
  })
}

test "the seed gives a named shop another rival, and both sell the one trade given" with scenarios {
  scenarios.run(main, autostart: false, () => {
    expect run_command(`--seed 32 --black "Pike & Sons" --brown-sells fish --words`)
      == CommandResult { stdout: pike_words }
  })
}

test "--words shows what seed 7 hides in a spiral" with scenarios {
  scenarios.run(main, autostart: false, () => {
    expect run_command("--seed 7 --words").stdout.contains("RUSSET & SONS OWES US MONEY")
  })
}

test "a script that can't be read, or isn't UTF-8, is refused" with scenarios {
  if each(false, true) {
    expect_refusal(
      "--script lost.txt",
      `the script can't be read: "lost.txt": no such file or folder`,
    )
  } else {
    expect_refusal("--script bad.txt", "line 1: this isn't UTF-8 text", [0xFF, 0xFE, 'b', 0])
  }
}

test "a refusal names the line, and a badly written one before any that doesn't fit"
    with scenarios {
  (file, message) = each(
    (
      "boast 1: Keen knives\n\nboast 7: Absolutely not yours\nboast 8: Mine\n",
      "line 3: boast 7 is too long to paint readably",
    ),
    (
      "# The first eddy is the smallest\nheckle 1: We have seen sharper spoons than that\nexcuse 1: Ish\n",
      "line 2: heckle 1 is too long to paint readably",
    ),
    (
      "boast 7: Absolutely not yours\nboast 2: Keener\n# Second thoughts\nboast 2: Keenest\nboast 8: Mine!\n",
      "line 4: the key boast 2 is already used",
    ),
    ("heckle 2: 魚", "line 1: the sign painter has no letter for '魚' (U+9B5A)"),
  )
  expect_refusal("--seed 14 --script bad.txt", message, file)
}

test "goods that can't be painted are refused, though the script hides them" with scenarios {
  expect_refusal(
    "--script bad.txt --black-sells 魚",
    "the sign painter has no letter for '魚' (U+9B5A)",
    brook_words,
  )
}

test "of several faults, I'm told of the first in a fixed order" with scenarios {
  long = "M".repeat(130)
  too_long = "is too long to paint readably"

  // Each has its option, its line and its message. A run has one fault and all that follow it, with
  // their lines in the opposite order.
  faults: List<(Text, Text, Text)> = [
    ("", "boast 5", "line 7: there's no colon between a key and its words"),
    ("--black {long}", "", "the black shop's name {too_long}"),
    ("--brown Dvořák", "", "the sign painter has no letter for 'Ř' (U+0158)"),
    ("--black-sells Việt", "", "the sign painter has no letter for 'Ệ' (U+1EC6)"),
    ("", "boast 8: {long}", "line 6: boast 8 {too_long}"),
    ("--brown-sells 魚", "boast 2: Ho", "the sign painter has no letter for '魚' (U+9B5A)"),
    ("", "heckle 1: {long}", "line 4: heckle 1 {too_long}"),
    ("", "excuse 2: {long}", "line 3: excuse 2 {too_long}"),
    ("", "black address: {long}", "line 2: black address {too_long}"),
    ("", "brown address: {long}", "line 1: brown address {too_long}"),
  ]
  left = faults[each(0..faults.size)..]
  options = left.map(fault => fault.0).filter(option => not option.is_empty())
  lines = left.map(fault => fault.1).filter(line => not line.is_empty()).reversed()

  // Black needs goods of its own, or its first boast would have brown's.
  goods = if options.has("--black-sells Việt") { "" } else { "--black-sells pies " }
  expect_refusal("{goods}{options.join(" ")} --script bad.txt", left[0].2, lines.join("\n"))
}

// What --words prints for some options and a script.
fn words_for(arguments: Str, file: Str) -> Text {
  write_file("mine.txt", file)
  printed = run_command("{arguments} --script mine.txt --words")
  expect printed.exit_code == 0 and printed.stderr == ""
  printed.stdout
}

test "seed 14's own words, or none, change nothing" with scenarios {
  scenarios.run(main, autostart: false, () => {
    for file in [brook_words, "", "# Later\n"] {
      expect words_for("--seed 14", file) == brook_words
    }
  })
}

test "two bicycle shops get all of their own words" with scenarios {
  scenarios.run(main, autostart: false, () => {
    shops = `--seed 14 --black "Spoke & Sons" --brown "Velo Vera" --black-sells bicycles`
    expect words_for(shops, bikes_script) == bikes_words
  })
}

test "the seed fills in around a few lines" with scenarios {
  scenarios.run(main, autostart: false, () => {
    blunt = words_for("--seed 14", "boast 3: Never blunt\nheckle 6: Says who?\nboast 8: Ça, non\n")
    meant = brook_words.replace("SPLITS HAIRS", "NEVER BLUNT").replace("8: MINE", "8: ÇA, NON")
    expect blunt.lines().filter(line => line.starts_with("boast"))
      == meant.lines().filter(line => line.starts_with("boast"))
    expect not blunt.contains("BUT NOT BREAD")
    expect blunt.contains("\nheckle 6: SAYS WHO?\n") and blunt.count("SAYS WHO?") == 1
  })
}

test "the seed numbers its fibs when I've used its heckles, and skips my number" with scenarios {
  scenarios.run(main, autostart: false, () => {
    expect words_for("--seed 14", fibs_script) == fibs_words
  })
}

test "a line is refused if its arm is too narrow for its accents" with scenarios {
  expect_refusal(
    "--seed 1297 --script bad.txt",
    "line 1: the arm for heckle 4 is too narrow here for tails or accents",
    "heckle 4: {"Åç".repeat(14)}\n",
  )
}

test "--words gives any addresses last, black's first, and the rest as it was" with scenarios {
  scenarios.run(main, autostart: false, () => {
    expect words_for("--seed 14", shops_script)
      == brook_words
        + "black address: 12 TOWPATH LANE * 01865 123456\nbrown address: 3 CAFÉ ROW, OXFORD\n"
    expect words_for("--seed 14", "brown address: *5* *") == brook_words + "brown address: *5* *\n"

    // The seed still says CASH ONLY.
    expect words_for("--seed 14", mill_script)
      == brook_words
        + "black address: THE OLD MILL, 12 TOWPATH LANE, OXFORD * CASH ONLY * OPEN DAILY, 9:30 TO 6\n"
  })
}

test "an address is refused like any other line" with scenarios {
  long = "The Old Mill, behind the boathouse, 12 Towpath Lane, Lower Wolvercote, Oxford * Open Monday to Saturday from dawn until dusk * Closed in floods and droughts"
  (file, message): (Text, Text) = each(
    (
      "boast 3: Never blunt\nbrown address: {long}\n",
      "line 2: brown address is too long to paint readably",
    ),
    (
      "black address: 12 Towpath Lane\n\nbrown address: Flat 2 (rear), Mill Street\n",
      "line 3: the sign painter has no letter for '(' (U+0028)",
    ),
    (
      "brown address: 3 Mill Street\nblack address: 12 Towpath Lane\n# We have moved\nbrown address: 5 Mill Street\n",
      "line 4: the key brown address is already used",
    ),
    ("black address: {long}\nbrown address: * *\n", "line 2: there are no words after the key"),
  )
  expect_refusal("--seed 14 --script bad.txt", message, file)
}

test "two addresses that each fit alone are refused if they'd run into each other" with scenarios {
  expect_refusal(
    "--seed 14 --script bad.txt",
    "line 3: this address would run into the one on line 1, so shorten one of them",
    mill_script.replace("black", "brown") + "\n" + mill_script,
  )
}

test "the small print that I saved is still taken after I edit a boast or a cry" with scenarios {
  (seed, saved, boast, edited) = each(
    ("", ford_words, "8: OURS", "8: Us"),
    ("--seed 5", weir_words, "5: SIMPLY THE BEST", "5: Tour winners"),
  )
  scenarios.run(main, autostart: false, () => {
    expect words_for(seed, "") == saved
    expect words_for(seed, saved.replace(boast, edited))
      == saved.replace(boast, edited.upper_ascii())
  })
}

test "saved small print that I've made much longer is refused" with scenarios {
  expect_refusal(
    "--script bad.txt",
    "line 16: heckle 5 is too long to paint readably",
    ford_words.replace("8: OURS", "8: Us").replace("* LIES", "* LIES * RUBBISH"),
  )
}

test "saved small print is taken even if my boasts shorten its arm by over a twentieth"
    with scenarios {
  scenarios.run(main, autostart: false, () => {
    saved = words_for("--seed 10613", "").lines().filter(line => line.starts_with("heckle 2"))
    expect saved == ["heckle 2: THEIR MOTHER SHOPS HERE"]
    expect words_for("--seed 10613", "{tall_boasts}\n{saved[0]}").lines().has(saved[0])
    expect words_for("--seed 10613", mother_script) == mother_words
  })
}

test "that arm has no more room for other words, or for more than the seed could put in it"
    with scenarios {
  words = each("Here their mother shops", "Their mother shops here * Ha")
  expect_refusal(
    "--seed 10613 --script bad.txt",
    "line 6: heckle 2 is too long to paint readably",
    "{tall_boasts}\nheckle 2: {words}",
  )
}

test "a drawing isn't saved over its script, though --words may be" with scenarios {
  mine = "# My only copy\nblack address: 12 Towpath Lane\n"
  saved = brook_words + "black address: 12 TOWPATH LANE\n"
  scenarios.run(main, autostart: false, () => {
    write_file("words.txt", mine)
    expect run_command("--seed 14 --script words.txt -o ./words.txt") == CommandResult {
      exit_code: 2,
      stderr: "two-rivers: the drawing would overwrite the script, so save it to another file\n",
    }

    expect read_file("words.txt") == mine
    expect run_command("--seed 14 --script words.txt --words") == CommandResult { stdout: saved }
    expect run_command("--seed 14 --script words.txt --words -o words.txt") == CommandResult {}
    expect read_file("words.txt") == saved
  })
}

test "a script's lines may end in a lone carriage return or a line separator" with scenarios {
  scenarios.run(main, autostart: false, () => {
    file = "# For the fair\rblack address: 12 Towpath Lane\u{2028}brown address: 3 Mill Street\r"
    expect words_for("--seed 14", file)
      == brook_words + "black address: 12 TOWPATH LANE\nbrown address: 3 MILL STREET\n"
  })
}

test "a refusal counts lines that end in different ways" with scenarios {
  expect_refusal(
    "--seed 14 --script bad.txt",
    "line 5: the key boast 3 is already used",
    "# For the fair\r\nboast 3: Fast\r\rboast 4: Faster\nboast 3: Fastest\r",
  )
}
