fn runs_the_whole_way(line: Stroke) -> Bool { (line[0].y - line[line.size - 1].y).abs() == 40_000 }

test "every current line of both rivers runs unbroken from the source to the mouth" {
  set_time_limit(300s)
  var rng = random.new(1)
  quarrel = Quarrel.choose(edit rng, bragging.Wish {}, bragging.Wish {})
  drawn = draw(quarrel, edit rng)

  // Each ink also draws three lines along its rival's bank.
  expect drawn.black.count(runs_the_whole_way) == currents.line_count + 3
  expect drawn.brown.count(runs_the_whole_way) == currents.line_count + 3
}
