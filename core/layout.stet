// Where a scene's landmarks are, and how large it is.

import ./instruments { without_idle }
import ./observation { Observation, Quantity, smallest_length }
import ./plane { Point, distance }

// Returns each observation's landmark, or an angle's two. One that they share is listed repeatedly.
pub fn every_landmark(observations: [Observation]) -> List<Point> {
  var landmarks = List<Point>()
  for given in observations {
    landmarks.push(given.quantity.landmark())
    if given.quantity is :angle(_, to) { landmarks.push(to) }
  }

  landmarks
}

// The same without repeats. That takes quadratic time, so it's only for a few observations.
pub fn distinct_landmarks(few: [Observation]) -> List<Point> {
  var distinct = List<Point>()
  for landmark in every_landmark(few) { distinct.push_unique(landmark) }
  distinct
}

// Returns the mean of the landmarks, other than an idle instrument's.
pub fn scene_center(observations: [Observation]) -> Point { center_of(without_idle(observations)) }

fn center_of(observations: [Observation]) -> Point {
  var center = Point.zero()
  for observation in observations {
    (first, second) = observation.quantity.landmarks()
    center += (first + second) / (2.0 * F64(observations.size))
  }

  center
}

// Returns a length that's typical of the scene, and large enough to step by at its coordinates.
pub fn scene_span(observations: [Observation]) -> F64 {
  // Plain observations needn't be copied.
  if observations.all(given => given.instrument is none) { return span_of(observations) }
  span_of(without_idle(observations))
}

fn span_of(observations: [Observation]) -> F64 {
  hub = center_of(observations)
  var span = max(hub.length() * 1e-6, smallest_length)
  for observation in observations {
    (first, second) = observation.quantity.landmarks()
    reach = if observation.quantity is :range(_) and observation.unknown_offset() is none {
      observation.value.abs() + observation.sigma
    } else {
      0.0
    }

    span = max(span, max(distance(hub, first), distance(hub, second)) + reach)
  }

  span
}

// Returns how far apart two quantities' landmarks are. It's 0 if they measure the same thing, and
// infinite if they're of different kinds.
pub fn separation(a: Quantity, b: Quantity) -> F64 {
  match (a, b) {
    (:range(p), :range(q)) => distance(p, q)
    (:bearing_to(p) | :bearing_from(p), :bearing_to(q) | :bearing_from(q)) => distance(p, q)
    (:angle(p, q), :angle(r, s)) =>
      min(distance(p, r) + distance(q, s), distance(p, s) + distance(q, r))
    else => F64.infinity()
  }
}

// Returns the distance to the farthest of these points.
pub fn farthest(points: [Point], from: Point) -> F64 {
  points.map(point => distance(from, point)).max() else panic("there's a point")
}
