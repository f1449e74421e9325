// Tries curves that run side by side without crossing, though their errors explain the gap.

import ../core/scenes { true_chi_square }
import ../locate { Point, angle, point, range, solve }

const origin = Point { x: 0.0, y: 0.0 }

test "an arc that runs along a tape's circle is underdetermined, though its ends are off it" {
  observations = [
    range(origin, 100.0, 0.01),
    angle(point(80.0, 59.9), point(-80.0, 59.9), 127.0, 0.5),
  ]
  expect true_chi_square(observations, point(0.0, 100.0)) < 0.25
  expect solve(observations).verdict is :underdetermined
}
