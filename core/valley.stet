// Follows the valley that a fit lies in, as far as its confidence region goes. With an offset, a
// reading has no line or circle of its own to show that region's shape.

import ./fit { Fit, floor_near }
import ./instruments { without_idle }
import ./layout { every_landmark, scene_center, scene_span }
import ./observation { Observation }
import ./plane { Point, distance }

// Most arms take under twenty steps. One that goes round in a loop would never finish.
const most_steps = 200

// A patch is at most this many times as long as its field of landmarks.
const longest_patch = 1.25

// A patch that's as long as that field is at most this many times as long as it's wide. One that's
// half that long may be twice as thin, and so on.
const thinnest_patch = 4.0

// One half of a valley. `floor` leads from the fit to where chi-square has risen by the square of
// the region's radius in sigmas.
pub data Arm {
  floor: List<Fit>,
  length: F64 = 0.0,  // This is measured along the floor.
  // How far from the fit it gets before any ridge, beyond which there's another fit.
  reach: F64 = 0.0,
  is_endless: Bool = false,
}

pub fn arms(observations: [Observation], fit: Fit, sigmas: F64) -> List<Arm> {
  [1.0, -1.0].map(side => Arm.of(observations, fit, side, sigmas))
}

// Whether a fit's region holds the whole of the curve that it's on. Such a curve is a loop, or
// only ends at a landmark or at infinity.
pub fn is_whole_curve(observations: [Observation], fit: Fit, sigmas: F64) -> Bool {
  if is_patch(observations, fit, sigmas) { return false }

  valley = arms(observations, fit, sigmas)
  if valley.any(arm => arm.is_loop_wider_than(2.0 * landmark_spread(observations))) { return true }

  length = min(valley[0].length + valley[1].length, scene_span(observations))
  active = without_idle(observations)
  landmarks = every_landmark(active)

  // The errors in ranges blur their end of a curve, but not so much that a blot could pass for one.
  roughest =
    active.filter(given => given.quantity is :range(_)).map(range => range.sigma).max() else 0.0
  tolerance = max(length / 20.0, min(sigmas * roughest, length / 3.0))

  ends = valley
    .filter(arm => not arm.is_endless)
    .map(arm => landmark_near(landmarks, arm.end(), tolerance))
  if ends.has(none) { return false }

  // A curve may double back round a second landmark, but a blot on one landmark isn't a curve.
  ends.size < 2
    or valley
      .flat_map(arm => arm.floor)
      .any(place => landmark_near(landmarks, place, tolerance) is some(other) and other != ends[0])
}

// Whether a fit's region is too short and wide to be a curve. Among close landmarks, even such a
// patch ends near two of them.
pub fn is_patch(observations: [Observation], fit: Fit, sigmas: F64) -> Bool {
  valley = arms(observations, fit, sigmas)
  if valley.any(arm => arm.is_endless) { return false }

  // It's measured in the middle, since any region is thin beside a sighted landmark.
  (start, end) = (valley[0].end().position, valley[1].end().position)
  floor = valley.flat_map(arm => arm.floor)
  middle = floor.max_by(
    place => min(distance(place.position, start), distance(place.position, end))
  ) else panic("an arm starts at its fit")
  extent = farthest(floor.map(place => place.position), middle.position)
  spread = landmark_spread(observations)

  // A floor that's level is a curve, however soon landmarks cut it short.
  half_length = max(extent, sigmas / middle.shallow.stiffness.sqrt())
  half_width = sigmas / middle.steep.stiffness.sqrt()
  extent < longest_patch * spread
    and half_length / half_width < thinnest_patch * spread / half_length
}

// Returns how far the instruments' landmarks reach from their center.
fn landmark_spread(observations: [Observation]) -> F64 {
  readings = without_idle(observations).filter(given => given.instrument is not none)
  farthest(every_landmark(readings), scene_center(readings))
}

fn farthest(points: [Point], from: Point) -> F64 {
  points.map(point => distance(from, point)).max() else panic("there's a point")
}

fn landmark_near(landmarks: [Point], place: Fit, tolerance: F64) -> Point? {
  landmarks
    .filter(landmark => distance(landmark, place.position) <= tolerance)
    .min_by(landmark => distance(landmark, place.position))
}

pub fn Arm.places(self) -> List<Point> { @floor.map(place => place.position) }

fn Arm.end(self) -> Fit { @floor[@floor.size - 1] }

// An arm that's many times longer than the ground that it covers has been going round and round.
fn Arm.is_loop_wider_than(self, width: F64) -> Bool {
  across = farthest(@places(), @floor[0].position)
  across > width and @length > 5.0 * across
}

fn Arm.of(observations: [Observation], fit: Fit, side: F64, sigmas: F64) -> Arm {
  span = scene_span(observations)
  out_of_sight = 1000.0 * max(span, distance(fit.position, scene_center(observations)))
  width = sigmas / fit.steep.stiffness.sqrt()
  sighted =
    every_landmark(without_idle(observations).filter(given => given.quantity is not :range(_)))

  var arm = Arm { floor: [fit] }, is_past_ridge = false
  var here = fit, ahead = fit.shallow.direction * side
  var stride = min(sigmas / fit.shallow.stiffness.sqrt(), span) / 4.0
  for _ in 0..most_steps {
    // A valley ends at a sighted landmark, which a long stride could leap.
    for landmark in sighted {
      offset = landmark - here.position
      if offset.dot(ahead) > 0.0 { stride = min(stride, 0.75 * offset.length()) }
    }

    if stride < min(max(arm.length, width), span) / 500.0 { break }

    if floor_near(observations, here.position + ahead * stride, stride / 2.0) is some(there)
        and there.chi_square <= fit.chi_square + sigmas.powi(2) {
      step = there.position - here.position
      arm.floor.push(there)
      arm.length += step.length()
      reach = distance(fit.position, there.position)
      if reach > out_of_sight { return Arm { ..arm, reach: out_of_sight, is_endless: true } }
      if there.chi_square < here.chi_square - 0.01 { is_past_ridge = true }
      if not is_past_ridge { arm.reach = reach }

      ahead = there.shallow.direction * F64(1).copysign(there.shallow.direction.dot(step))
      here = there
      stride *= 2.0
    } else {
      stride /= 4.0
    }
  }

  arm
}
