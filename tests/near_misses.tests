// Tries curves that run side by side without crossing, though their errors explain the gap.

import random
import ../core/plane { heading }
import ../core/scenes { exact, origin, true_chi_square }
import ../locate { angle, point, range, solve }
import ./reports { is_taken_for_conflict, is_underdetermined }

test "an arc that runs along a tape's circle is underdetermined, though its ends are off it" {
  observations = [
    range(origin, 100.0, 0.01),
    angle(point(80.0, 59.9), point(-80.0, 59.9), 127.0, 0.5),
  ]
  expect true_chi_square(observations, point(0.0, 100.0)) < 0.25
  expect is_underdetermined(observations)
}

test "sound observations are never blamed, however nearly their circles coincide" {
  (has_tape, rough_count) = (each(false, true), each(1, 2))
  var rng = random.new(rough_count)
  for _ in 0..150 {
    (middle, sweep) = (360.0 * rng.float(), 40.0 + 100.0 * rng.float())
    truth = heading(middle) * 100.0
    arc = exact(
      :angle(heading(middle - sweep) * 100.0, heading(middle + sweep) * 100.0),
      truth,
      0.01,
    )
    var observations = List.filled(1, if has_tape { range(origin, 100.0, 0.01) } else { arc })
    for _ in 0..rough_count {
      radius = 99.7 + 0.6 * rng.float()
      center = truth - heading(middle) * radius
      from = center + heading(middle - sweep * (1.0 - rng.float() / 2.0)) * radius
      to = center + heading(middle + sweep * (1.0 - rng.float() / 2.0)) * radius
      var rough = exact(:angle(from, to), truth, 0.5)
      rough.value += rng.float() - 0.5
      observations.push(rough)
    }

    expect not is_taken_for_conflict(solve(observations))
  }
}
