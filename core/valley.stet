// Follows the valley that a fit lies in, as far as its confidence region goes. With an offset, a
// reading has no line or circle of its own to show that region's shape.

import ./fit { Fit, floor_near }
import ./instruments { without_idle }
import ./layout { every_landmark, farthest, scene_center, scene_span }
import ./observation { Observation }
import ./plane { Point, distance }

// Most arms take under twenty steps. One that goes round in a loop would never finish.
const most_steps = 200

// One half of a valley. `floor` leads from the fit to where chi-square has risen by the square of
// the region's radius in sigmas.
pub data Arm {
  floor: List<Fit>,
  length: F64 = 0.0,  // This is measured along the floor.
  // How far from the fit it gets before any ridge, beyond which there's another fit.
  reach: F64 = 0.0,
  is_endless: Bool = false,
}

pub fn arms(observations: [Observation], fit: Fit, sigmas: F64) -> List<Arm> {
  [1.0, -1.0].map(side => Arm.of(observations, fit, side, sigmas))
}

pub fn Arm.places(self) -> List<Point> { @floor.map(place => place.position) }

pub fn Arm.end(self) -> Fit { @floor[@floor.size - 1] }

// An arm that's many times longer than the ground that it covers has been going round and round.
pub fn Arm.is_loop_wider_than(self, width: F64) -> Bool {
  across = farthest(@places(), @floor[0].position)
  across > width and @length > 5.0 * across
}

fn Arm.of(observations: [Observation], fit: Fit, side: F64, sigmas: F64) -> Arm {
  span = scene_span(observations)
  out_of_sight = 1000.0 * max(span, distance(fit.position, scene_center(observations)))
  width = sigmas / fit.steep.stiffness.sqrt()
  sighted =
    every_landmark(without_idle(observations).filter(given => given.quantity is not :range(_)))

  var arm = Arm { floor: [fit] }, is_past_ridge = false
  var here = fit, ahead = fit.shallow.direction * side
  var stride = min(sigmas / fit.shallow.stiffness.sqrt(), span) / 4.0
  for _ in 0..most_steps {
    // A valley ends at a sighted landmark, which a long stride could leap.
    for landmark in sighted {
      offset = landmark - here.position
      if offset.dot(ahead) > 0.0 { stride = min(stride, 0.75 * offset.length()) }
    }

    if stride < min(max(arm.length, width), span) / 500.0 { break }

    if floor_near(observations, here.position + ahead * stride, stride / 2.0) is some(there)
        and there.chi_square <= fit.chi_square + sigmas.powi(2) {
      step = there.position - here.position
      arm.floor.push(there)
      arm.length += step.length()
      reach = distance(fit.position, there.position)
      if reach > out_of_sight { return Arm { ..arm, reach: out_of_sight, is_endless: true } }
      if there.chi_square < here.chi_square - 0.01 { is_past_ridge = true }
      if not is_past_ridge { arm.reach = reach }

      ahead = there.shallow.direction * F64(1).copysign(there.shallow.direction.dot(step))
      here = there
      stride *= 2.0
    } else {
      stride /= 4.0
    }
  }

  arm
}
