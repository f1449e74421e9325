// What can be measured, and what each measurement would read at a given position.

part flaws

import ./plane { Point, Vector, bearing, distance, shortest_turn }

pub type Quantity =
  | range(Point)         // The distance between the position and a landmark.
  | bearing_to(Point)    // The bearing of a landmark, as seen from the position.
  | bearing_from(Point)  // The bearing of the position, as seen from a landmark.
  | angle(Point, Point)  // The clockwise turn from one landmark to another, seen from the position.

// Something whose readings are all out by one amount, which is its offset. `offset_sigma` is that
// amount's standard deviation around 0, or none if it's wholly unknown. Readings are from the same
// instrument just if its `id` is the same.
pub data Instrument { id: Int, offset_sigma: F64? }

// `sigma` is the expected error, as one standard deviation in the same unit as `value`, before any
// `rate` adds to it. An observation with no instrument is a plain one.
pub data Observation {
  quantity: Quantity,
  value: F64,
  sigma: F64,
  instrument: Instrument? = none,
  rate: F64 = 0.0,  // In parts per million of a range's length.
}

// Returns the same observation as a reading of an instrument, so that it includes its offset.
pub fn Observation.made_with(self, instrument: Instrument) -> Observation {
  Observation { ..self, instrument }
}

// Returns the same range with a rate, which replaces any other. Its expected error is then
// `sigma + rate × (size of the reading + offset_sigma) / 1,000,000`, where `offset_sigma` is its
// instrument's, or 0 if there's none.
pub fn Observation.with_rate(self, parts_per_million: F64) -> Observation {
  Observation { ..self, rate: parts_per_million }
}

// An offset can make a long range read as short or negative, which mustn't make it more precise.
fn Observation.expected_error(self) -> F64 {
  @sigma + @rate * (@value.abs() + (@instrument?.offset_sigma else 0.0)) / 1e6
}

// Returns the observations with each one's whole expected error as its sigma. The other modules in
// this folder take them in that form, and never look at a rate.
pub fn with_rates_applied(observations: [Observation]) -> List<Observation> {
  claim identical(result, worked_by_hand(observations))

  observations.map(given => Observation { ..given, sigma: given.expected_error(), rate: 0.0 })
}

// The same, as claims state it: what a caller would give who worked out each sigma by hand.
pub spec fn worked_by_hand(observations: [Observation]) -> [Observation] {
  observations.map(given => Observation {
    quantity: given.quantity,
    value: given.value,
    sigma: given.sigma
      + given.rate * (given.value.abs() + (given.instrument?.offset_sigma else 0.0)) / 1_000_000.0,
    instrument: given.instrument,
  })
}

// Returns what was measured, less what would be measured at `position`.
pub fn Observation.residual(self, position: Point) -> F64 {
  expected = @quantity.value_at(position)
  if @quantity is :range(_) { return @value - expected }

  // The value's turns come off first, so that they can't change how the difference is rounded.
  shortest_turn(shortest_turn(@value) - expected)
}

// Returns an angle's two landmarks, or any other quantity's one landmark twice. Programs that
// import the package can call this, so it keeps that form.
pub fn Quantity.landmarks(self) -> (Point, Point) {
  match self {
    :range(landmark) | :bearing_to(landmark) | :bearing_from(landmark) => (landmark, landmark)
    :angle(from, to) => (from, to)
  }
}

// Returns the one landmark of a range or a bearing, or the landmark that an angle is turned from.
internal fn Quantity.landmark(self) -> Point {
  match self {
    :range(landmark) | :bearing_to(landmark) | :bearing_from(landmark) => landmark
    :angle(from, _) => from
  }
}

// An angle's landmarks have to be in the same order too.
internal fn Quantity.has_same_landmarks(self, other: Quantity) -> Bool {
  @landmarks() == other.landmarks()
}

pub fn Quantity.value_at(self, position: Point) -> F64 {
  match self {
    :range(landmark) => distance(position, landmark)
    :bearing_to(landmark) => bearing(position, landmark)
    :bearing_from(landmark) => bearing(landmark, position)
    :angle(from, to) => bearing(position, to) - bearing(position, from)
  }
}

// Returns how fast the quantity grows as the position moves. On the landmark of a bearing or an
// angle, where there's no direction to measure, it isn't finite.
pub fn Quantity.gradient_at(self, position: Point) -> Vector {
  match self {
    // On its landmark a range grows equally in every direction, so any will do.
    :range(landmark) => (position - landmark).normalize() else Vector { x: 1.0, y: 0.0 }
    :bearing_to(landmark) | :bearing_from(landmark) => bearing_gradient(position - landmark)
    :angle(from, to) => bearing_gradient(position - to) - bearing_gradient(position - from)
  }
}

fn bearing_gradient(outward: Vector) -> Vector {
  Vector { x: outward.y, y: -outward.x } * (1.0 / outward.length_squared()).to_degrees()
}

// Returns the id of the observation's instrument, if its offset is wholly unknown.
pub fn Observation.unknown_offset(self) -> Int? {
  instrument = try @instrument
  if instrument.offset_sigma is none { instrument.id } else { none }
}

// Whether the observation's instrument has one of these ids.
pub fn Observation.is_among(self, ids: Set<Int>) -> Bool {
  @instrument is some(instrument) and ids.has(instrument.id)
}
