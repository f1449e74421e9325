// Helpers that the tests share.

import ./observation { Observation, Quantity }
import ./plane { Point }

pub fn at(x: F64, y: F64) -> Point { Point { x, y } }

pub fn observed(quantity: Quantity, value: F64, sigma: F64 = 0.1) -> Observation {
  Observation { quantity, value, sigma }
}

// Returns what a perfect instrument would read at `position`.
pub fn exact(quantity: Quantity, position: Point, sigma: F64 = 0.1) -> Observation {
  observed(quantity, true_value(quantity, position), sigma)
}

pub fn one_of_each_kind() -> List<Quantity> {
  [
    :range(at(10.0, 0.0)),
    :bearing_to(at(-5.0, 20.0)),
    :bearing_from(at(-12.0, -7.0)),
    :angle(at(0.0, 30.0), at(25.0, 14.0)),
  ]
}

// This is worked out apart from the package's own formulas, so that they can't share a slip.
pub fn true_value(quantity: Quantity, position: Point) -> F64 {
  match quantity {
    :range(landmark) => (landmark.x - position.x).hypot(landmark.y - position.y)
    :bearing_to(landmark) => compass(position, landmark)
    :bearing_from(landmark) => compass(landmark, position)
    :angle(from, to) => (compass(position, to) - compass(position, from)).floor_mod(360.0)
  }
}

fn compass(eye: Point, target: Point) -> F64 {
  (90.0 - (target.y - eye.y).atan2(target.x - eye.x).to_degrees()).floor_mod(360.0)
}

// Whether these are the same points, in any order.
pub fn are_at(found: [Point], wanted: [Point], tolerance: F64 = 1e-6) -> Bool {
  found.size == wanted.size
    and wanted.all(point => found.any(other => (other - point).length() <= tolerance))
}
