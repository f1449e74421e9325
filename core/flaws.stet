// Which observations are refused, and why. `flaw` checks an observation's own numbers, and
// `flaw_after` goes on to its instrument. The first flaw that's found is the one that's named, so
// the order of the checks is part of the answer.

part of observation

// Within these sizes, the products of squares that a fit needs can't overflow an F64.
const largest_number = 1e30
pub const smallest_length = 1e-30

// An F64 has about 16 digits. If an expected error were a smaller share than this of the numbers
// that it's about, rounding would look like a conflict.
const finest_share = 1e-13

pub table Flaw      | description: Str {
  out_of_range      | "has a number that isn't finite, or is beyond 1e30"
  negative_distance | "has a negative distance"
  sigma_too_small   | "has an expected error that isn't positive, or would be lost in rounding"
  same_landmark     | "is an angle between two landmarks that are in the same place"
  mixed_kinds       | "isn't the same kind of measurement as its instrument's first reading"
  mixed_offsets     | "gives its instrument another offset sigma than its first reading does"
  negative_rate     | "has a negative rate"
  misplaced_rate    | "has a rate, which only a range can have"
  unknown_distance  | "shares a wholly unknown offset with another reading, so neither can have a rate"
}

// Returns the reason that an observation can't be used, even by itself, if there is one.
pub fn Observation.flaw(self) -> Flaw? {
  claim if result is none { @value.is_finite() and @sigma.is_finite() and @sigma > 0.0 }
  claim if result is none {
    match @quantity {
      :range(landmark) | :bearing_to(landmark) | :bearing_from(landmark) => landmark.is_finite()
      :angle(from, to) => from.is_finite() and to.is_finite()
    }
  }

  claim if result is none and @quantity is :range(_) and @instrument is none { @value >= 0.0 }
  claim if result is none {
    0.0 <= @rate <= 1e30 and (@rate == 0.0 or @quantity is :range(_))
  }

  claim (result == :misplaced_rate) == (@quantity is not :range(_) and @rate != 0.0)
  claim (result == :negative_rate) == (@quantity is :range(_) and @rate < 0.0)

  if @rate != 0.0 and @quantity is not :range(_) { return :misplaced_rate }
  if @rate < 0.0 { return :negative_rate }

  // The offset's sigma hasn't been checked yet, so it's left out of this expected error. Otherwise
  // a flaw of the instrument's could be taken for one in the reading.
  own_error = Observation { ..self, instrument: none }.expected_error()
  (first, second) = @quantity.landmarks()
  numbers = [first.x, first.y, second.x, second.y, @value, @sigma, @rate, own_error]
  if not numbers.all(number => is_in_range(number)) { return :out_of_range }
  if @quantity is :range(_) and @instrument is none and @value < 0.0 { return :negative_distance }
  if is_negligible(@sigma, @full_scale()) { return :sigma_too_small }
  if @quantity is :angle(_, _) and is_negligible(distance(first, second), first.length()) {
    return :same_landmark
  }

  none
}

// Returns the reason that `solve` refuses an observation, if there is one. `first` is any earlier
// reading that was its instrument's first.
pub fn Observation.flaw_after(self, first: Observation?) -> Flaw? {
  claim if result is none { @flaw() is none }
  claim if result is none and @instrument?.offset_sigma is some(sigma) {
    if first is some(earlier) {
      earlier.instrument?.offset_sigma == sigma
    } else {
      sigma.is_finite() and sigma > 0.0
    }
  }

  claim if result is none and first is some(earlier) {
    match @quantity {
      :range(_) => earlier.quantity is :range(_)
      :bearing_to(_) | :bearing_from(_) => earlier.quantity is :bearing_to(_) | :bearing_from(_)
      :angle(_, _) => earlier.quantity is :angle(_, _)
    }
  }

  // No expected error depends on a wholly unknown offset that readings share.
  claim if result is none and first is some(earlier) and @instrument is some(instrument) {
    instrument.offset_sigma is not none or (@rate == 0.0 and earlier.rate == 0.0)
  }

  claim if result is none and (first?.instrument?.offset_sigma else 0.0) >= 0.0 {
    has_sound_error(self)
  }

  if @flaw() is some(flaw) { return flaw }

  if first is some(earlier) {
    if @quantity.kind() != earlier.quantity.kind() { return :mixed_kinds }
    if @instrument != earlier.instrument { return :mixed_offsets }

    // Adding any amount to all of these readings mustn't change the fix, but with a rate it would.
    has_rate = @rate != 0.0 or earlier.rate != 0.0
    if has_rate and @unknown_offset() is not none { return :unknown_distance }
  } else if @instrument?.offset_sigma is some(offset_sigma) {
    // An offset's sigma has the limits that its first reading's own sigma does.
    if not is_in_range(offset_sigma) { return :out_of_range }
    if is_negligible(offset_sigma, @full_scale()) { return :sigma_too_small }
  }

  // The offset's sigma is sound, so now it can count toward the expected error.
  if @expected_error() <= largest_number { none } else { :out_of_range }
}

// A NaN isn't.
fn is_in_range(number: F64) -> Bool { number.abs() <= largest_number }

// Returns the size of the numbers that an observation's errors are about.
fn Observation.full_scale(self) -> F64 {
  if @quantity is :range(landmark) { landmark.length() + @value.abs() } else { 360.0 }
}

fn is_negligible(amount: F64, beside: F64) -> Bool {
  amount < smallest_length or amount < beside * finest_share
}

type Kind = range | bearing | angle

fn Quantity.kind(self) -> Kind {
  match self {
    :range(_) => :range
    :bearing_to(_) | :bearing_from(_) => :bearing
    :angle(_, _) => :angle
  }
}

// Whether a rate leaves an observation counting for no more than its sigma says, and 0 changes
// nothing.
pub spec fn has_sound_error(given: Observation) -> Bool {
  given.sigma <= given.expected_error() <= 1e30
    and (given.rate != 0.0 or identical(given.expected_error(), given.sigma))
}
