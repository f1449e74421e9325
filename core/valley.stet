// Follows the valley that a fit lies in, as far as its confidence region goes. With an offset, a
// reading has no line or circle of its own to show that region's shape.

import ./fit { Fit, floor_near }
import ./instruments { without_idle }
import ./layout { every_landmark, farthest, scene_center, scene_span }
import ./observation { Observation }
import ./plane { Point, distance }

// Most arms take under twenty steps. One that goes round in a loop would never finish.
const most_steps = 200

// An arm is endless once it reaches this many times the scene's span, or the fit's own distance.
// From there the landmarks are all but one point, so going farther changes little.
const endless_reach = 1000.0

// The first stride is this share of the arm's linear length, so as to notice an early bend.
const first_stride_share = 0.25

// Strides grow while they stay in the region, so that a long arm takes few steps. They shrink
// faster when they leave it, so as to close in on its end.
const stride_growth = 2.0
const stride_shrinkage = 4.0

// A valley ends at a sighted landmark, which a long stride could leap. So a stride covers at most
// this share of the way to one.
const landmark_approach_share = 0.75

// An arm has ended once it's this many strides long, since shorter ones would add next to nothing.
const finest_strides_per_arm = 500.0

// The floor is only found roughly, so chi-square has to fall by this much to show a ridge.
const least_ridge_drop = 0.01

// One lap of a circle is π times as long as it's wide, so an arm that's this many times as long as
// the ground that it covers has been going round and round.
const loop_length_per_width = 5.0

// One half of a valley. `floor` leads from the fit to where chi-square has risen by the square of
// `region_radius`.
pub data Arm {
  floor: List<Fit>,
  length: F64 = 0.0,  // This is measured along the floor.
  // How far from the fit it gets before any ridge, beyond which there's another fit.
  reach: F64 = 0.0,
  is_endless: Bool = false,
}

pub fn arms(observations: [Observation], fit: Fit, region_radius: F64) -> List<Arm> {
  [1.0, -1.0].map(side => Arm.of(observations, fit, side, region_radius))
}

pub fn Arm.places(self) -> List<Point> { @floor.map(place => place.position) }

pub fn Arm.end(self) -> Fit { @floor[@floor.size - 1] }

pub fn Arm.is_loop_wider_than(self, width: F64) -> Bool {
  across = farthest(@places(), @floor[0].position)
  across > width and @length > loop_length_per_width * across
}

fn Arm.of(observations: [Observation], fit: Fit, side: F64, region_radius: F64) -> Arm {
  span = scene_span(observations)
  out_of_sight = endless_reach * max(span, distance(fit.position, scene_center(observations)))
  width = region_radius / fit.steep.stiffness.sqrt()
  sighted =
    every_landmark(without_idle(observations).filter(given => given.quantity is not :range(_)))

  var arm = Arm { floor: [fit] }, is_past_ridge = false
  var here = fit, ahead = fit.shallow.direction * side
  var stride = min(region_radius / fit.shallow.stiffness.sqrt(), span) * first_stride_share
  for _ in 0..most_steps {
    for landmark in sighted {
      gap = landmark - here.position
      if gap.dot(ahead) > 0.0 { stride = min(stride, landmark_approach_share * gap.length()) }
    }

    if stride < min(max(arm.length, width), span) / finest_strides_per_arm { break }

    if floor_near(observations, here.position + ahead * stride, stride / 2.0) is some(there)
        and there.chi_square <= fit.chi_square + region_radius.powi(2) {
      step = there.position - here.position
      arm.floor.push(there)
      arm.length += step.length()
      reach = distance(fit.position, there.position)
      if reach > out_of_sight { return Arm { ..arm, reach: out_of_sight, is_endless: true } }
      if there.chi_square < here.chi_square - least_ridge_drop { is_past_ridge = true }
      if not is_past_ridge { arm.reach = reach }

      ahead = there.shallow.direction * F64(1).copysign(there.shallow.direction.dot(step))
      here = there
      stride *= stride_growth
    } else {
      stride /= stride_shrinkage
    }
  }

  arm
}
