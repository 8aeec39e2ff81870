// These tests run the real main on a simulated machine. Whole drawings are checked in test/.
import server/scenarios { CommandResult, read_file, run_command }

// Drawing and --words refuse alike, and print and save nothing.
fn expect_refusal(arguments: Str, message: Str) {
  scenarios.run(main, autostart: false, () => {
    for mode in ["", " --words", " -o saved", " --words -o saved"] {
      expect run_command(arguments + mode)
        == CommandResult { exit_code: 2, stderr: "two-rivers: {message}\n" }
    }

    expect read_file("saved") is none
  })
}

test "a character that can't be painted is named" with scenarios {
  expect_refusal("--brown-sells 魚", "the sign painter has no letter for '魚' (U+9B5A)")
}

test "a letter whose accent can't be painted is named whole" with scenarios {
  expect_refusal("--black Việt", "the sign painter has no letter for 'Ệ' (U+1EC6)")
  expect_refusal("--black Dvořák", "the sign painter has no letter for 'Ř' (U+0158)")
}

test "words that would be unreadable are refused" with scenarios {
  long = "M".repeat(40)
  match each(0..4) {
    0 => expect_refusal("--black {long}", "the black shop's name is too long to paint readably")
    1 => expect_refusal("--brown {long}", "the brown shop's name is too long to paint readably")
    2 => expect_refusal(
      "--black-sells {long} --brown-sells pies",
      "what the black shop sells is too long to paint readably",
    )
    else => expect_refusal(
      "--black-sells pies --brown-sells {long}",
      "what the brown shop sells is too long to paint readably",
    )
  }
}

test "goods that only black was given are blamed on black" with scenarios {
  expect_refusal(
    "--black-sells Donaudampfschifffahrtsgesellschaft",
    "what the black shop sells is too long to paint readably",
  )
}

test "a refusal blames the one option that's too long, whatever else is given" with scenarios {
  options = [
    ("--black", "the black shop's name"),
    ("--brown", "the brown shop's name"),
    ("--black-sells", "what the black shop sells"),
    ("--brown-sells", "what the brown shop sells"),
  ]
  (culprit, blamed) = each(options)
  var arguments = "--seed {each(1, 2)} {culprit} {"M".repeat(40)}"
  for (option, _) in options {
    if option != culprit and each(false, true) { arguments += " {option} pies" }
  }

  expect_refusal(arguments, "{blamed} is too long to paint readably")
}

test "a blank name is refused" with scenarios {
  scenarios.run(main, autostart: false, () => {
    refused = run_command("--black=")
    expect refused.exit_code == 2 and refused.stderr.contains("can't be blank")
  })
}

const brook_words = """
  # THE BROOK SISTERS v. MRS SOOT'S
  boast 1: SHARP KNIVES
  excuse 1: T&C * OFFER ENDS AT THE SEA
  heckle 1: SAYS WHO? * LIES
  boast 2: SHARPER KNIVES
  excuse 2: NO REFUNDS * ISH * ONE PER CUSTOMER
  heckle 2: BILGE * A LIKELY STORY
  boast 3: SPLITS HAIRS
  excuse 3: BUT NOT BREAD * CASH ONLY * ASSETS ARE LIQUID
  heckle 3: CALL THAT KNIVES? * OH, DRY UP
  boast 4: SPLITS ATOMS
  excuse 4: STAND WELL BACK * ALL SALES SINK * WHILE TIDES LAST
  heckle 4: A MERE TRICKLE * OUT OF THEIR DEPTH
  boast 5: SIMPLY THE BEST
  excuse 5: MAY CONTAIN SILT * NOT VALID UPSTREAM * VOID WHEN WET
  heckle 5: WE TAUGHT THEM THAT * WE SAID IT FIRST * PAH
  boast 6: BESTER
  excuse 6: IT IS A WORD NOW * CLOSED IN DROUGHTS * SUBJECT TO CURRENT PRICES
  heckle 6: STOP PUSHING * DRIVEL * WE HAVE SEEN THE BACK ROOM
  boast 7: OURS
  boast 8: MINE

  """

test "--words prints or saves all that the sheet says, whatever the layer" with scenarios {
  scenarios.run(main, autostart: false, () => {
    expect run_command("--seed 14 --words") == CommandResult { stdout: brook_words }
    expect run_command("--seed 14 --words --layer brown") == CommandResult { stdout: brook_words }
    expect run_command("--seed 14 --words -o words.txt") == CommandResult {}
    expect read_file("words.txt") == brook_words
  })
}

test "--words shows what seed 7 hides in a spiral" with scenarios {
  scenarios.run(main, autostart: false, () => {
    expect run_command("--seed 7 --words").stdout.contains("RUSSET & SONS OWES US MONEY")
  })
}
