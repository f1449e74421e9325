// Points on a map, where x runs east and y runs north. Bearings are degrees clockwise from north.

import vectors { Vec2 }

pub type Point = Vec2<F64>
pub type Vector = Vec2<F64>

pub fn distance(a: Point, b: Point) -> F64 { (b - a).length() }

pub fn bearing(from: Point, to: Point) -> F64 { (to.x - from.x).atan2(to.y - from.y).to_degrees() }

// Returns the unit vector that points along a bearing.
pub fn heading(degrees: F64) -> Vector {
  radians = shortest_turn(degrees).to_radians()
  Vector { x: radians.sin(), y: radians.cos() }
}

// Takes whole turns off an angle, which leaves it above -180 and at most 180.
pub fn shortest_turn(degrees: F64) -> F64 {
  tested claim if degrees.is_finite() { -180.0 < result <= 180.0 }

  if -180.0 < degrees <= 180.0 { return degrees }
  clockwise = degrees.floor_mod(360.0)
  if clockwise > 180.0 { clockwise - 360.0 } else { clockwise }
}
