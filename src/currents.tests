import ./course { Swell, middle }

// A channel that's simply split down the middle.
fn straight_water() -> Water {
  var rng = random.new(1)
  river = Course {
    lobes: [],
    swell: Swell.choose(edit rng),
    boundary: [at(middle, source_y), at(middle, mouth_y)],
  }

  Water.of(river, [], edit rng)
}

test "the surface rises from the boundary to each bank, whatever is raised beside the shore" {
  set_time_limit(120s)
  surface = straight_water().surface([], spot => if spot.y > 200.0 { 9.0 } else { 0.0 })
  for y in [100.0, 300.0] {
    expect surface.sample(at(middle - 0.5, y)).is_near(1.0, 1e-3)
    expect surface.sample(at(middle + 0.5, y)).is_near(-1.0, 1e-3)
  }

  expect surface.sample(at(2.0, 100.0)) == F64(line_count) + 0.5
  expect surface.sample(at(295.0, 100.0)) == -F64(line_count) - 0.5
}

test "most currents go around lettering, and the water further off is left alone" {
  set_time_limit(120s)
  before = straight_water()
  var after = copy before
  after.make_way(spot => (spot - at(120.0, 100.0)).max_abs_component() < 8.0)
  (left, right) = (at(115.0, 100.0), at(125.0, 100.0))
  lines_before = before.flow.sample(left) - before.flow.sample(right)
  expect 0.0 < after.flow.sample(left) - after.flow.sample(right) < lines_before / 1.5
  expect after.flow.sample(at(120.0, 120.0)).is_near(before.flow.sample(at(120.0, 120.0)), 1e-4)
}

test "an ink's far shore runs a millimetre outside its rival's bank" {
  river = Course { lobes: [], swell: course.still_water, boundary: [] }

  expect far_shore(river, :black)[0][400] == at(river.bank(:brown, 210.0) + 1.0, 210.0)
  expect far_shore(river, :brown)[0][400] == at(river.bank(:black, 210.0) - 1.0, 210.0)
}
