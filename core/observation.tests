import ./scenes { at, exact, observed, one_of_each_kind, origin }

const north = Point { x: 0.0, y: 10.0 }
const east = Point { x: 10.0, y: 0.0 }

test "a residual is what was measured, less what was expected" {
  expect observed(:range(at(3.0, 4.0)), 5.5).residual(origin) == 0.5
  expect observed(:bearing_to(east), 92.0).residual(origin) == 2.0
  expect observed(:bearing_from(east), 267.0).residual(origin) == -3.0
  expect observed(:angle(north, east), 91.0).residual(origin) == 1.0
  expect observed(:angle(east, north), 271.0).residual(origin) == 1.0
}

test "a bearing's residual goes the short way around north" {
  expect observed(:bearing_to(north), each(-361.0, -1.0, 359.0, 719.0)).residual(origin) == -1.0
}

test "a gradient predicts what a small step does" {
  quantity = each(one_of_each_kind())
  step = each(at(1e-5, 0.0), at(0.0, 1e-5))
  position = at(3.0, 4.0)
  change = exact(quantity, position + step).residual(position)
  expect quantity.gradient_at(position).dot(step).is_near(change, 1e-10)
}
