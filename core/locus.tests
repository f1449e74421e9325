import ./scenes { are_at, at, exact, observed, one_of_each_kind, origin }

test "two circles cross at a point and its mirror image" {
  found = crossings(observed(:range(origin), 5.0), observed(:range(at(6.0, 0.0)), 5.0))
  expect are_at(found, [at(3.0, 4.0), at(3.0, -4.0)])
}

test "any two kinds of observation cross where they were made" {
  kinds = one_of_each_kind()
  first = each(1..4)
  second = each(0..first)
  position = each(at(3.0, 4.0), at(-40.0, 55.0), at(18.0, 31.0))
  found = crossings(exact(kinds[first], position), exact(kinds[second], position))
  expect found.any(point => distance(point, position) < 1e-9)
}

test "a ray doesn't cross what's behind it" {
  circle = observed(:range(origin), 5.0)
  expect are_at(crossings(circle, observed(:bearing_from(origin), 90.0)), [at(5.0, 0.0)])
  expect are_at(crossings(circle, observed(:bearing_to(origin), 90.0)), [at(-5.0, 0.0)])
}

test "a straight angle is the stretch between its landmarks, and no angle is the rest of the line" {
  circle = observed(:range(origin), 3.0)
  expect are_at(crossings(circle, observed(:angle(origin, at(0.0, 9.0)), 180.0)), [at(0.0, 3.0)])
  expect are_at(crossings(circle, observed(:angle(origin, at(0.0, 9.0)), 0.0)), [at(0.0, -3.0)])
}

test "parallel rays don't cross" {
  north = observed(:bearing_from(origin), 0.0)
  expect crossings(north, observed(:bearing_from(at(5.0, 0.0)), 0.0)).is_empty()
}

test "circles that miss give a point on each side of the gap" {
  found = crossings(observed(:range(origin), 4.0), observed(:range(at(10.0, 0.0)), 4.0))
  expect are_at(found, [at(5.0, 3.0), at(5.0, -3.0)])
}

test "footholds fit their observation" {
  observation = exact(each(one_of_each_kind()), each(at(3.0, 4.0), at(18.0, 31.0)))
  expect footholds(observation, 50.0).all(point => observation.residual(point).abs() < 0.1)
}
