import ./observation { Quantity }
import ./scenes { at, exact, fit_near, origin }

fn are_dependent(quantities: [Quantity], position: Point) -> Bool {
  observations = quantities.map(quantity => exact(quantity, position))
  fit = fit_near(observations, position)
  is_dependent(observations, fit, fit, 2.0)
}

test "observations of one line or circle are dependent" {
  expect are_dependent([:range(origin), :range(origin)], at(3.0, 4.0))
  expect are_dependent([:bearing_to(origin), :bearing_from(at(6.0, 8.0))], at(3.0, 4.0))
  expect are_dependent([:bearing_to(origin), :angle(origin, at(-3.0, -4.0))], at(3.0, 4.0))

  // All of these points are 5 from the origin.
  left_angle = Quantity.angle(at(-5.0, 0.0), at(0.0, 5.0))
  expect are_dependent([left_angle, :angle(at(0.0, 5.0), at(4.0, 3.0))], at(3.0, -4.0))
  expect are_dependent([left_angle, :range(origin)], at(3.0, -4.0))
}

test "curves that cross or only touch are independent" {
  expect not are_dependent([:bearing_to(origin), :bearing_to(at(1.0, 0.0))], at(0.0, 100.0))
  expect not are_dependent([:range(origin), :range(at(6.0, 8.0))], at(3.0, 4.0))
  expect not are_dependent([:range(origin), :bearing_to(at(5.0, 9.0))], at(5.0, 0.0))
}
