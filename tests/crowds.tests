// Tries a few precise observations among many rough ones, which are too many to cross in pairs.

import ../core/plane { heading }
import ../core/scenes { are_at }
import ../locate { point, range, solve }

test "two tapes keep both mirror images among beacons that can't tell them apart" {
  (north, south) = (point(3.0, 4.0), point(3.0, -4.0))
  var observations =
    List.filled_by(9, index => range(north + heading(5.0 * F64(index)) * 100.0, 100.0, 10.0))
  observations += [range(point(0.0, 0.0), 5.0, 0.02), range(point(6.0, 0.0), 5.0, 0.02)]
  expect are_at(solve(observations).verdict.fixes().map(fix => fix.position), [north, south], 0.01)
}
