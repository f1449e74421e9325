import ./scenes { at, exact, observed, one_of_each_kind, origin }

const north = Point { x: 0.0, y: 10.0 }
const east = Point { x: 10.0, y: 0.0 }

test "a residual is what was measured, less what was expected" {
  expect observed(:range(at(3.0, 4.0)), 5.5).residual(origin) == 0.5
  expect observed(:bearing_to(east), 92.0).residual(origin) == 2.0
  expect observed(:bearing_from(east), 267.0).residual(origin) == -3.0
  expect observed(:angle(north, east), 91.0).residual(origin) == 1.0
  expect observed(:angle(east, north), 271.0).residual(origin) == 1.0
}

test "a bearing's residual goes the short way around north" {
  expect observed(:bearing_to(north), each(-361.0, -1.0, 359.0, 719.0)).residual(origin) == -1.0
}

test "a gradient predicts what a small step does" {
  quantity = each(one_of_each_kind())
  step = each(at(1e-5, 0.0), at(0.0, 1e-5))
  position = at(3.0, 4.0)
  change = exact(quantity, position + step).residual(position)
  expect quantity.gradient_at(position).dot(step).is_near(change, 1e-10)
}

test "numbers that can't be computed with are flaws" {
  bad = each(F64.nan(), F64.infinity(), -F64.infinity(), 2e30)
  expect observed(:range(at(bad, 0.0)), 1.0).flaw() == :out_of_range
  expect observed(:angle(north, at(0.0, bad)), 1.0).flaw() == :out_of_range
  expect observed(:bearing_to(north), bad).flaw() == :out_of_range
  expect observed(:bearing_from(north), 1.0, bad).flaw() == :out_of_range
}

test "an expected error has to be positive, and more than rounding" {
  expect observed(each(one_of_each_kind()), 5.0, each(-1.0, 0.0, 1e-15)).flaw() == :sigma_too_small
}

test "an expected error can be as small as 1e-13 of the numbers that it's about" {
  (quantity, scale) = each((Quantity.range(at(3e6, 4e6)), 6e6), (Quantity.bearing_to(north), 360.0))
  expect observed(quantity, 1e6, scale * 1.01e-13).flaw() is none
  expect observed(quantity, 1e6, scale * 0.99e-13).flaw() == :sigma_too_small
}

expect observed(:range(north), -0.1).flaw() == :negative_distance
expect observed(:angle(north, north), 10.0).flaw() == :same_landmark
expect observed(:range(origin), 0.0).flaw() is none
expect observed(:bearing_to(north), -725.0).flaw() is none
expect observed(:range(at(500_000.0, 9_000_000.0)), 20.0, 0.00001).flaw() is none

test "a negative range's expected error has to be more than rounding too" {
  receiver = Instrument { id: 1, offset_sigma: none }
  expect observed(:range(north), -1e9, 1e-5).made_with(receiver).flaw() == :sigma_too_small
}
