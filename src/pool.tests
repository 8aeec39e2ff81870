import math { tau }
import /test/holes { are_holes_clear }
import /test/paper { Paper }
import /test/samples { repertoire }
import ./alphabet { spell }
import ./contour { contours }
import ./course { still_water }
import ./geometry { heading, length }
import ./plot { Ink }
import ./sign { Sign, least_stretch, most_stretch }

const characters = "{repertoire}ÀÉÔÑÜÅÇ".char_list()

fn lone(character: Char, ink: Ink, cap_height: F64, stretch: F64) -> Sign {
  lines: List<List<alphabet.Word>> = [spell("{character}")]
  Sign { ink, lines, cap_height, stretch, left: -cap_height, right: cap_height, middle_y: 0.0 }
}

test "a pool is level, and the water beyond its wall is as it was" {
  rim = List.filled_by(61, i => heading(tau * F64(i) / 60.0) * 2.0)
  slope = Grid.of(Frame.covering(at(-5.0, -5.0), at(5.0, 5.0), 0.125), spot => 7.2 + spot.x)
  var water = copy slope
  settle(edit water, [Pool { rim, wall: 1.0 }])
  for spot in rim {
    expect water.sample(spot * 0.3) == 7.5 and water.sample(spot * 0.98) == 7.5
    expect water.sample(spot * 1.6) == slope.sample(spot * 1.6)
  }
}

test "closed characters get pools, and open ones are left to the currents" {
  set_time_limit(120s)
  (ink, cap_height) = (each(Ink.all), each(5.0, 20.0))
  pooled = "ABCDEFLOPQRTU014689&".char_list().filter(c => {
    not lone(c, ink, cap_height, 1.0).relief(still_water).holes().is_empty()
  })

  expect pooled == "ABDOPQR04689&".char_list()
}

// Stands a sign in straight currents that are 2 mm apart, so that nearly every hole is in the way.
fn stays_clear(shown: Sign, angle: F64) -> Bool {
  corner = at(1.0, 1.0) * shown.cap_height
  frame = Frame.covering((-corner).map(x => x.floor()), corner, 0.125)
  raised = shown.relief(still_water)
  var water = Grid.of(frame, spot => spot.dot(heading(angle)) / 2.0)
  settle(edit water, raised.holes().map(rim => Pool { rim, wall: shown.thinnest_stroke() }))

  lines = contours(Grid.of(frame, spot => water.sample(spot) + raised.height(spot)))
  curves = lines.map(line => line.curve).filter(curve => length(curve) >= 0.5)
  are_holes_clear(Paper.scrap(-corner, corner, curves), shown, still_water) == [true]
}

test "every character's holes are clear, at its smallest and most squeezed" {
  set_time_limit(120s)
  (ink, angle) = (each(Ink.all), each(0.0, 1.0, 2.0))
  expect characters.filter(c => not stays_clear(lone(c, ink, 5.0, least_stretch), angle)) == []
}

test "any character's holes are clear" (pick: u8, ink: Ink, growth: u8, widening: u8, turn: u8) {
  set_time_limit(120s)
  cap_height = mix(5.0, 39.0, (F64(growth) / 255.0).powi(2))
  stretch = mix(least_stretch, most_stretch, F64(widening) / 255.0)
  shown = lone(characters[Int(pick) % characters.size], ink, cap_height, stretch)
  expect stays_clear(shown, tau * F64(turn) / 256.0)
}
