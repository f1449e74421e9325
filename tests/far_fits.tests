// Tries small angles, which fit from far enough away as well as wherever their landmarks line up.

import ../core/scenes { are_at }
import ../locate { Observation, Point, angle, point, solve }

const origin = Point { x: 0.0, y: 0.0 }

fn is_only_at(observations: [Observation], wanted: Point) -> Bool {
  solve(observations).verdict is :unique(fix) and are_at([fix.position], [wanted])
}

test "two transits give their position if one of them is a rounding error from 0" {
  northward = angle(point(0.0, 100.0), point(0.0, 150.0), 1e-14, 0.1)
  eastward = angle(point(80.0, 0.0), point(140.0, 0.0), 0.0, 0.1)
  expect is_only_at([northward, eastward], origin)
}
