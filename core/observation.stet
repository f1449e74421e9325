// What can be measured, and what each measurement would read at a given position.

import ./plane { Point, Vector, bearing, distance, shortest_turn }

// Within these sizes, the products of squares that a fit needs can't overflow an F64.
pub const largest_number = 1e30
pub const smallest_length = 1e-30

// An F64 has about 16 digits. If an expected error were a smaller share than this of the numbers
// that it's about, rounding would look like a conflict.
const finest_share = 1e-13

pub type Quantity =
  | range(Point)         // The distance between the position and a landmark.
  | bearing_to(Point)    // The bearing of a landmark, as seen from the position.
  | bearing_from(Point)  // The bearing of the position, as seen from a landmark.
  | angle(Point, Point)  // The clockwise turn from one landmark to another, seen from the position.

// Something whose readings are all out by one amount, which is its offset. `offset_sigma` is that
// amount's standard deviation around 0, or none if it's wholly unknown. Readings are from the same
// instrument just if its `id` is the same.
pub data Instrument { id: Int, offset_sigma: F64? }

// `sigma` is the expected error, as one standard deviation in the same unit as `value`, before any
// `rate` adds to it. An observation with no instrument is a plain one.
pub data Observation {
  quantity: Quantity,
  value: F64,
  sigma: F64,
  instrument: Instrument? = none,
  rate: F64 = 0.0,  // In parts per million of a range's length.
}

// Returns the same observation as a reading of an instrument, so that it includes its offset.
pub fn Observation.made_with(self, instrument: Instrument) -> Observation {
  Observation { ..self, instrument }
}

// Returns the same range, with an expected error that's its sigma plus this share of its length.
pub fn Observation.with_rate(self, parts_per_million: F64) -> Observation {
  Observation { ..self, rate: parts_per_million }
}

// An offset can make a long range read as short or negative, which mustn't make it more precise.
fn Observation.expected_error(self) -> F64 {
  @error_over(@value.abs() + (@instrument?.offset_sigma else 0.0))
}

fn Observation.error_over(self, length: F64) -> F64 { @sigma + @rate * length / 1e6 }

// Returns the observations with each one's whole expected error as its sigma. The other modules in
// this folder take them in that form, and never look at a rate.
pub fn with_rates_applied(observations: [Observation]) -> List<Observation> {
  claim identical(result, worked_by_hand(observations))

  observations.map(given => Observation { ..given, sigma: given.expected_error(), rate: 0.0 })
}

// The same, as claims state it: what a caller would give who worked out each sigma by hand.
pub spec fn worked_by_hand(observations: [Observation]) -> [Observation] {
  observations.map(given => Observation {
    quantity: given.quantity,
    value: given.value,
    sigma: given.sigma
      + given.rate * (given.value.abs() + (given.instrument?.offset_sigma else 0.0)) / 1_000_000.0,
    instrument: given.instrument,
  })
}

// Whether a rate leaves an observation counting for no more than its sigma says, and 0 changes
// nothing.
pub spec fn has_sound_error(given: Observation) -> Bool {
  given.sigma <= given.expected_error() <= 1e30
    and (given.rate != 0.0 or identical(given.expected_error(), given.sigma))
}

pub table Flaw      | description: Str {
  out_of_range      | "has a number that isn't finite, or is beyond 1e30"
  negative_distance | "has a negative distance"
  sigma_too_small   | "has an expected error that isn't positive, or would be lost in rounding"
  same_landmark     | "is an angle between two landmarks that are in the same place"
  mixed_kinds       | "isn't the same kind of measurement as its instrument's first reading"
  mixed_offsets     | "gives its instrument another offset sigma than its first reading does"
  negative_rate     | "has a negative rate"
  misplaced_rate    | "has a rate, which only a range can have"
  unknown_distance  | "shares a wholly unknown offset with another reading, so neither can have a rate"
}

// Returns the reason that an observation can't be used, even by itself, if there is one.
pub fn Observation.flaw(self) -> Flaw? {
  claim if result is none { @value.is_finite() and @sigma.is_finite() and @sigma > 0.0 }
  claim if result is none {
    match @quantity {
      :range(landmark) | :bearing_to(landmark) | :bearing_from(landmark) => landmark.is_finite()
      :angle(from, to) => from.is_finite() and to.is_finite()
    }
  }

  claim if result is none and @quantity is :range(_) and @instrument is none { @value >= 0.0 }
  claim if result is none {
    0.0 <= @rate <= 1e30 and (@rate == 0.0 or @quantity is :range(_))
  }

  claim (result == :misplaced_rate) == (@quantity is not :range(_) and @rate != 0.0)
  claim (result == :negative_rate) == (@quantity is :range(_) and @rate < 0.0)

  if @rate != 0.0 and @quantity is not :range(_) { return :misplaced_rate }
  if @rate < 0.0 { return :negative_rate }

  (first, second) = @quantity.landmarks()
  numbers = [first.x, first.y, second.x, second.y, @value, @sigma, @rate, @error_over(@value.abs())]
  if not numbers.all(number => number.abs() <= largest_number) { return :out_of_range }
  if @quantity is :range(_) and @instrument is none and @value < 0.0 { return :negative_distance }

  full_scale = if @quantity is :range(_) { first.length() + @value.abs() } else { 360.0 }
  if is_negligible(@sigma, full_scale) { return :sigma_too_small }
  if @quantity is :angle(_, _) and is_negligible(distance(first, second), first.length()) {
    return :same_landmark
  }

  none
}

// The same, where `first` is any earlier reading that was its instrument's first.
pub fn Observation.flaw_after(self, first: Observation?) -> Flaw? {
  claim if result is none { @flaw() is none }
  claim if result is none and @instrument?.offset_sigma is some(sigma) {
    if first is some(earlier) {
      earlier.instrument?.offset_sigma == sigma
    } else {
      sigma.is_finite() and sigma > 0.0
    }
  }

  claim if result is none and first is some(earlier) {
    match @quantity {
      :range(_) => earlier.quantity is :range(_)
      :bearing_to(_) | :bearing_from(_) => earlier.quantity is :bearing_to(_) | :bearing_from(_)
      :angle(_, _) => earlier.quantity is :angle(_, _)
    }
  }

  // No expected error depends on a wholly unknown offset that readings share.
  claim if result is none and first is some(earlier) and @instrument is some(tool) {
    tool.offset_sigma is not none or (@rate == 0.0 and earlier.rate == 0.0)
  }

  claim if result is none and (first?.instrument?.offset_sigma else 0.0) >= 0.0 {
    has_sound_error(self)
  }

  if @flaw() is some(flaw) { return flaw }
  if @instrument_flaw(first) is some(flaw) { return flaw }

  // This comes last, so that a bad offset sigma is named for what it is.
  if @expected_error() <= largest_number { none } else { :out_of_range }
}

fn Observation.instrument_flaw(self, first: Observation?) -> Flaw? {
  if first is some(earlier) {
    if @quantity.kind() != earlier.quantity.kind() { return :mixed_kinds }
    if @instrument != earlier.instrument { return :mixed_offsets }

    // Adding any amount to all of these readings mustn't change the fix, but with a rate it would.
    has_rate = @rate != 0.0 or earlier.rate != 0.0
    return if has_rate and @unknown_offset() is not none { :unknown_distance } else { none }
  }

  // An offset's sigma has the limits that the reading's own does, but it doesn't grow.
  Observation { ..self, sigma: try @instrument?.offset_sigma, rate: 0.0 }.flaw()
}

type Kind = range | bearing | angle

fn Quantity.kind(self) -> Kind {
  match self {
    :range(_) => :range
    :bearing_to(_) | :bearing_from(_) => :bearing
    :angle(_, _) => :angle
  }
}

fn is_negligible(amount: F64, beside: F64) -> Bool {
  amount < smallest_length or amount < beside * finest_share
}

// Returns what was measured, less what would be measured at `position`.
pub fn Observation.residual(self, position: Point) -> F64 {
  expected = @quantity.value_at(position)
  if @quantity is :range(_) { return @value - expected }

  // The value's turns come off first, so that they can't change how the difference is rounded.
  shortest_turn(shortest_turn(@value) - expected)
}

// Returns an angle's two landmarks, or any other quantity's one landmark twice. Programs that
// import the package can call this, so it keeps that form.
pub fn Quantity.landmarks(self) -> (Point, Point) {
  match self {
    :range(landmark) | :bearing_to(landmark) | :bearing_from(landmark) => (landmark, landmark)
    :angle(from, to) => (from, to)
  }
}

// Returns the one landmark of a range or a bearing, or the landmark that an angle is turned from.
internal fn Quantity.landmark(self) -> Point {
  match self {
    :range(landmark) | :bearing_to(landmark) | :bearing_from(landmark) => landmark
    :angle(from, _) => from
  }
}

// An angle's landmarks have to be in the same order too.
internal fn Quantity.has_same_landmarks(self, other: Quantity) -> Bool {
  @landmarks() == other.landmarks()
}

pub fn Quantity.value_at(self, position: Point) -> F64 {
  match self {
    :range(landmark) => distance(position, landmark)
    :bearing_to(landmark) => bearing(position, landmark)
    :bearing_from(landmark) => bearing(landmark, position)
    :angle(from, to) => bearing(position, to) - bearing(position, from)
  }
}

// Returns how fast the quantity grows as the position moves. On the landmark of a bearing or an
// angle, where there's no direction to measure, it isn't finite.
pub fn Quantity.gradient_at(self, position: Point) -> Vector {
  match self {
    // On its landmark a range grows equally in every direction, so any will do.
    :range(landmark) => (position - landmark).normalize() else Vector { x: 1.0, y: 0.0 }
    :bearing_to(landmark) | :bearing_from(landmark) => bearing_gradient(position - landmark)
    :angle(from, to) => bearing_gradient(position - to) - bearing_gradient(position - from)
  }
}

fn bearing_gradient(offset: Vector) -> Vector {
  Vector { x: offset.y, y: -offset.x } * (1.0 / offset.length_squared()).to_degrees()
}

// Returns the id of the observation's instrument, if its offset is wholly unknown.
pub fn Observation.unknown_offset(self) -> Int? {
  instrument = try @instrument
  if instrument.offset_sigma is none { instrument.id } else { none }
}

// Whether the observation's instrument has one of these ids.
pub fn Observation.is_among(self, ids: Set<Int>) -> Bool {
  @instrument is some(instrument) and ids.has(instrument.id)
}
