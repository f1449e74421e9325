// The circles and lines that observations put a position on, and where they cross.

import ./observation { Observation }
import ./plane { Point, Vector, bearing, distance, heading, shortest_turn }

// A circle through `anchor` whose center is at `anchor + normal / curvature`, or a line if the
// curvature is 0. Unlike a center and a radius, this stays accurate as a circle flattens, which an
// angle's does near 0 and 180 degrees.
pub data Locus { anchor: Point, normal: Vector, curvature: F64 }

// Returns the whole line or circle, though a bearing only fits a ray of it, and an angle an arc.
pub fn Locus.of(observation: Observation) -> Locus {
  match observation.quantity {
    :range(landmark) => {
      // A range of zero becomes a circle that's too small for the instrument to tell apart.
      radius = max(observation.value, observation.sigma * 1e-6)
      west = Vector { x: -1.0, y: 0.0 }
      Locus { anchor: landmark - west * radius, normal: west, curvature: 1.0 / radius }
    }
    :bearing_to(landmark) | :bearing_from(landmark) => Locus {
      anchor: landmark,
      normal: heading(observation.value).perpendicular(),
      curvature: 0.0,
    }
    :angle(from, to) => Locus.of_angle(from, to, observation.value)
  }
}

// By the inscribed angle theorem, the points that see two landmarks at one angle lie on a circle.
pub fn Locus.of_angle(from: Point, to: Point, degrees: F64) -> Locus {
  turn = shortest_turn(degrees)
  Locus {
    anchor: from,
    normal: heading(bearing(from, to) + 90.0 - turn),
    curvature: 2.0 * turn.to_radians().sin() / distance(from, to),
  }
}

// Returns the places where two observations agree, or nearly do.
pub fn crossings(a: Observation, b: Observation) -> List<Point> {
  intersect(Locus.of(a), Locus.of(b))
    .filter(point => point.is_finite() and faces(a, point) and faces(b, point))
}

// On the rest of its line or circle, a bearing or an angle is half a turn out.
fn faces(observation: Observation, point: Point) -> Bool {
  observation.quantity is :range(_) or observation.residual(point).abs() < 90.0
}

// A point isn't finite if there's no such crossing, as with parallel lines. Curves that miss give a
// point on each side of the gap, since a fit that began on an axis of symmetry could never leave
// it.
fn intersect(a: Locus, b: Locus) -> [Point; 2] {
  (round, flat) = if a.curvature.abs() >= b.curvature.abs() { (a, b) } else { (b, a) }

  // Measured from its anchor, a locus is the points q where curvature * |q|² / 2 = normal · q.
  // Canceling the two |q|² terms leaves the line through both crossings, across · q = level.
  ratio = if round.curvature == 0.0 { 0.0 } else { flat.curvature / round.curvature }
  gap = flat.anchor - round.anchor
  across = gap * flat.curvature + flat.normal - round.normal * ratio
  level = flat.curvature * gap.length_squared() / 2.0 + flat.normal.dot(gap)
  foot = across * (level / across.length_squared())
  along = across.perpendicular() / across.length()

  // That line meets `round` at foot + along * t, where curvature * t² / 2 - slope * t + miss = 0.
  slope = round.normal.dot(along)
  miss = round.curvature * foot.length_squared() / 2.0 - round.normal.dot(foot)
  discriminant = slope * slope - 2.0 * round.curvature * miss
  spread = discriminant.abs().sqrt().copysign(slope)
  far = (slope + spread) / round.curvature
  near = if discriminant > 0.0 {
    2.0 * miss / (slope + spread)  // This form of the root also works for a curvature of 0.
  } else {
    (slope - spread) / round.curvature
  }

  [round.anchor + (foot + along * near), round.anchor + (foot + along * far)]
}

// Returns about `count` points, on a spiral around each landmark from close beside it to far
// outside the scene. An offset moves its readings' curves, so there's no formula for where those
// cross.
pub fn spirals(landmarks: [Point], count: Size) -> List<Point> {
  var points = List<Point>()
  for rank, landmark in landmarks {
    gaps = landmarks.map(other => distance(landmark, other)).filter(gap => gap > 0.0).sorted()
    farthest = gaps.last() else continue
    (inner, outer) = (max(gaps[0], farthest / 1000.0) / 20.0, farthest * 5.0)
    turns = count.ceil_div(landmarks.size)
    for turn in 0..turns {
      radius = inner * (outer / inner).pow(F64(turn) / F64(max(turns - 1, 1)))
      points.push(landmark + heading(golden_angle * F64(1 + rank * turns + turn)) * radius)
    }
  }

  points
}

// Steps of this many degrees spread out evenly, however many there are.
const golden_angle = 137.507_764

// Returns points on an observation's own circle, ray or arc, to start from where nothing crosses
// it. The best fit may then be at an end of it, or between ends that would each trap a fit. `span`
// is roughly the size of the scene.
pub fn footholds(observation: Observation, span: F64) -> List<Point> {
  match observation.quantity {
    :range(_) => [Locus.of(observation).anchor]
    :bearing_to(landmark) => ray_ends(landmark, -heading(observation.value) * span)
    :bearing_from(landmark) => ray_ends(landmark, heading(observation.value) * span)
    :angle(from, to) => arc_ends_and_middle(from, to, shortest_turn(observation.value))
  }
}

fn ray_ends(landmark: Point, reach: Vector) -> List<Point> {
  [landmark + reach / 1000.0, landmark + reach * 10.0]
}

// An angle of 0 has an endless arc, with no middle.
fn arc_ends_and_middle(from: Point, to: Point, turn: F64) -> List<Point> {
  (course, chord) = (bearing(from, to), distance(from, to))
  bulge = chord / 2.0 / (turn / 2.0).to_radians().tan()
  [
    from - heading(course - turn) * (chord / 1000.0),
    to + heading(course + turn) * (chord / 1000.0),
    (from + to) / 2.0 + heading(course + 90.0) * bulge,
  ].filter(point => point.is_finite())
}
