// Ranges whose expected errors grow with their lengths.

import ../locate {
  Flaw, InvalidObservation, Observation, Point, angle, bearing_from, bearing_to, instrument, point,
  range, solve,
}

const origin = Point { x: 0.0, y: 0.0 }
const north = Point { x: 0.0, y: 100.0 }

// Returns the reason that an observation is refused after one sound range, if it is.
fn refusal_of(given: Observation) -> InvalidObservation? {
  _ = solve([range(origin, 5.0, 0.1), given]) catch refusal { return refusal }
  none
}

test "a rate has to be from 0 to 1e30, even on a range of no length" {
  (rate, flaw) = each(
    (-1.0, Flaw.negative_rate),
    (-1e-300, Flaw.negative_rate),
    (-F64.infinity(), Flaw.negative_rate),
    (F64.infinity(), Flaw.out_of_range),
    (F64.nan(), Flaw.out_of_range),
    (1e31, Flaw.out_of_range),
  )

  tape = range(north, each(0.0, 1000.0), 1.0)
  expect refusal_of(tape.with_rate(rate)) == InvalidObservation { index: 1, flaw }
  expect refusal_of(tape.with_rate(rate).with_rate(each(-0.0, 0.0, 2.0, 1e30))) is none
}

test "an expected error can't come to more than 1e30" {
  too_large = InvalidObservation { index: 1, flaw: :out_of_range }
  expect refusal_of(range(north, 1e10, 1.0).with_rate(1e30)) == too_large
  expect refusal_of(range(north, 1e6, 6e29).with_rate(4.1e29)) == too_large
  expect refusal_of(range(north, 1e6, 6e29).with_rate(3.9e29)) is none
}

test "a sigma has to be valid without its rate" {
  expect refusal_of(range(north, 1000.0, each(0.0, -0.001, 1e-15)).with_rate(2.0))
    == InvalidObservation { index: 1, flaw: :sigma_too_small }
}

test "a bearing or an angle can't have a rate other than 0" {
  sighting = each(
    bearing_to(north, 0.0, 0.5),
    bearing_from(north, 180.0, 0.5),
    angle(north, point(100.0, 0.0), 90.0, 0.5),
  )

  expect refusal_of(sighting.with_rate(each(2.0, -1.0, F64.infinity(), F64.nan())))
    == InvalidObservation { index: 1, flaw: :misplaced_rate }
  expect refusal_of(sighting.with_rate(each(0.0, -0.0))) is none
}

test "a refusal says that the rate is what's wrong" {
  expect refusal_of(range(north, 100.0, 1.0).with_rate(-1.0)) is some(negative)
    and "{negative}" == "observation 1 has a negative rate"
  expect refusal_of(bearing_to(north, 0.0, 0.5).with_rate(2.0)) is some(misplaced)
    and "{misplaced}" == "observation 1 has a rate, which only a range can have"
}

test "a rate doesn't move the limits on an offset's sigma" {
  reading = range(north, 1e6, 1.0).with_rate(1e29)
  expect refusal_of(reading.made_with(instrument(1, 1e30))) is none
  expect refusal_of(reading.made_with(instrument(1, 0.0)))
    == InvalidObservation { index: 1, flaw: :sigma_too_small }
}
