// These tests run the real main on a simulated machine. Whole drawings are checked in test/.
import server/scenarios { CommandResult, run_command }

fn expect_refusal(arguments: Str, message: Str) {
  scenarios.run(main, autostart: false, () => {
    expect run_command(arguments)
      == CommandResult { exit_code: 2, stderr: "two-rivers: {message}\n" }
  })
}

test "a character that can't be painted is named" with scenarios {
  expect_refusal("--brown-sells 魚", "the sign painter has no letter for '魚' (U+9B5A)")
}

test "a letter whose accent can't be painted is named whole" with scenarios {
  expect_refusal("--black Việt", "the sign painter has no letter for 'Ệ' (U+1EC6)")
  expect_refusal("--black Dvořák", "the sign painter has no letter for 'Ř' (U+0158)")
}

test "words that would be unreadable are refused" with scenarios {
  long = "M".repeat(40)
  match each(0..4) {
    0 => expect_refusal("--black {long}", "the black shop's name is too long to paint readably")
    1 => expect_refusal("--brown {long}", "the brown shop's name is too long to paint readably")
    2 => expect_refusal(
      "--black-sells {long} --brown-sells pies",
      "what the black shop sells is too long to paint readably",
    )
    else => expect_refusal(
      "--black-sells pies --brown-sells {long}",
      "what the brown shop sells is too long to paint readably",
    )
  }
}

test "goods that only black was given are blamed on black" with scenarios {
  expect_refusal(
    "--black-sells Donaudampfschifffahrtsgesellschaft",
    "what the black shop sells is too long to paint readably",
  )
}

test "a refusal blames the one option that's too long, whatever else is given" with scenarios {
  options = [
    ("--black", "the black shop's name"),
    ("--brown", "the brown shop's name"),
    ("--black-sells", "what the black shop sells"),
    ("--brown-sells", "what the brown shop sells"),
  ]
  (culprit, blamed) = each(options)
  var arguments = "--seed {each(1, 2)} {culprit} {"M".repeat(40)}"
  for (option, _) in options {
    if option != culprit and each(false, true) { arguments += " {option} pies" }
  }

  expect_refusal(arguments, "{blamed} is too long to paint readably")
}

test "a blank name is refused" with scenarios {
  scenarios.run(main, autostart: false, () => {
    refused = run_command("--black=")
    expect refused.exit_code == 2 and refused.stderr.contains("can't be blank")
  })
}
