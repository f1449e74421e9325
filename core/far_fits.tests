import ./observation { Quantity }
import ./plane { heading }
import ./scenes { at, exact, fit_near, origin }

test "a fit runs off if its angles are too small to tell from none" {
  quantities: List<Quantity> = [:angle(origin, at(1.0, 0.0)), :angle(origin, at(0.0, 1.0))]
  (position, is_too_far) = each((at(30.0, 40.0), false), (at(3000.0, 4000.0), true))
  observations = quantities.map(quantity => exact(quantity, position))
  expect runs_off(observations, fit_near(observations, position), 2.0) == is_too_far
}

test "a fit only runs off if it's over ten times the scene's span away" {
  (spans, is_too_far) = each((9.9, false), (10.1, true))
  position = heading(40.0) * spans
  observations = [at(1.0, 0.0), at(0.0, 1.0)].map(end => exact(:angle(end, -end), position, 10.0))
  expect runs_off(observations, fit_near(observations, position), 2.0) == is_too_far
}
