// Tries which observations are refused, and which flaw is named.

import ../core/scenes { exact, observed, one_of_each_kind, origin, ranges }
import ../locate {
  Flaw, InvalidObservation, Observation, Point, Quantity, angle, bearing_from, bearing_to,
  instrument, point, range, solve,
}

const north = Point { x: 0.0, y: 100.0 }

// Returns the reason that an observation is refused after one sound range, if it is.
fn refusal_of(given: Observation) -> InvalidObservation? {
  _ = solve([range(origin, 5.0, 0.1), given]) catch refusal { return refusal }
  none
}

test "a flawed observation is refused, and named" {
  flawed = [range(origin, 5.0, 0.1), range(origin, -5.0, 0.1), range(origin, 5.0, 0.0)]
  refusal = InvalidObservation { index: 1, flaw: :negative_distance }
  expect solve(flawed) fails InvalidObservation { index: 1, flaw: :negative_distance }
  expect "{refusal}" == "observation 1 has a negative distance"
}

test "numbers that can't be computed with are flaws" {
  bad = each(F64.nan(), F64.infinity(), -F64.infinity(), 2e30)
  expect observed(:range(point(bad, 0.0)), 1.0).flaw() == :out_of_range
  expect observed(:angle(north, point(0.0, bad)), 1.0).flaw() == :out_of_range
  expect observed(:bearing_to(north), bad).flaw() == :out_of_range
  expect observed(:bearing_from(north), 1.0, bad).flaw() == :out_of_range
}

test "an expected error has to be positive, and more than rounding" {
  expect observed(each(one_of_each_kind()), 5.0, each(-1.0, 0.0, 1e-15)).flaw() == :sigma_too_small
}

test "an expected error can be as small as 1e-13 of the numbers that it's about" {
  (quantity, scale) =
    each((Quantity.range(point(3e6, 4e6)), 6e6), (Quantity.bearing_to(north), 360.0))
  expect observed(quantity, 1e6, scale * 1.01e-13).flaw() is none
  expect observed(quantity, 1e6, scale * 0.99e-13).flaw() == :sigma_too_small
}

expect observed(:range(north), -0.1).flaw() == :negative_distance
expect observed(:angle(north, north), 10.0).flaw() == :same_landmark
expect observed(:range(origin), 0.0).flaw() is none
expect observed(:bearing_to(north), -725.0).flaw() is none
expect observed(:range(point(500_000.0, 9_000_000.0)), 20.0, 0.00001).flaw() is none

test "a negative range's expected error has to be more than rounding too" {
  receiver = instrument(1, none)
  expect observed(:range(north), -1e9, 1e-5).made_with(receiver).flaw() == :sigma_too_small
}

test "a reading of another kind than its instrument's first is refused" {
  own = instrument(1, each<F64?>(none, 2.0))
  kinds = one_of_each_kind().map(quantity => exact(quantity, origin).made_with(own))
  (first, second) = (each(0..4), each(0..4))
  observations = [range(origin, 5.0, 0.1), kinds[first], kinds[second]]

  // The middle two kinds are both bearings.
  if first == second or (1 <= first <= 2 and 1 <= second <= 2) {
    expect solve(observations).used == [0, 1, 2]
  } else {
    expect solve(observations) fails InvalidObservation { index: 2, flaw: :mixed_kinds }
  }
}

test "a bad offset sigma is refused at its instrument's first reading" {
  (offset_sigma, wanted) = each(
    (0.0, Flaw.sigma_too_small),
    (-1.0, Flaw.sigma_too_small),
    (1e-12, Flaw.sigma_too_small),
    (2e30, Flaw.out_of_range),
    (F64.infinity(), Flaw.out_of_range),
    (F64.nan(), Flaw.out_of_range),
  )

  sighting = bearing_to(point(0.0, 9.0), 4.0, 1.0).made_with(instrument(1, offset_sigma))
  expect solve([range(origin, 5.0, 0.1), sighting, sighting]) fails InvalidObservation {
    index: 1,
    flaw: wanted,
  }
}

test "one instrument can't have two offset sigmas" {
  readings = [2.0, each<F64?>(none, 3.0)].map(
    offset_sigma => range(origin, 5.0, 0.1).made_with(instrument(1, offset_sigma))
  )
  expect solve(readings) fails InvalidObservation { index: 1, flaw: :mixed_offsets }
}

test "a range may be negative just if it's made with an instrument" {
  negative = range(origin, -1.0, 0.1)
  expect solve([negative.made_with(instrument(1, each<F64?>(none, 2.0)))]).used == [0]
  expect solve([negative]) fails InvalidObservation { index: 0, flaw: :negative_distance }
}

test "a rate has to be from 0 to 1e30, even on a range of no length" {
  (rate, flaw) = each(
    (-1.0, Flaw.negative_rate),
    (-1e-300, Flaw.negative_rate),
    (-F64.infinity(), Flaw.negative_rate),
    (F64.infinity(), Flaw.out_of_range),
    (F64.nan(), Flaw.out_of_range),
    (1e31, Flaw.out_of_range),
  )

  tape = range(north, each(0.0, 1000.0), 1.0)
  expect refusal_of(tape.with_rate(rate)) == InvalidObservation { index: 1, flaw }
  expect refusal_of(tape.with_rate(rate).with_rate(each(-0.0, 0.0, 2.0, 1e30))) is none
}

test "an expected error can't come to more than 1e30" {
  too_large = InvalidObservation { index: 1, flaw: :out_of_range }
  expect refusal_of(range(north, 1e10, 1.0).with_rate(1e30)) == too_large
  expect refusal_of(range(north, 1e6, 6e29).with_rate(4.1e29)) == too_large
  expect refusal_of(range(north, 1e6, 6e29).with_rate(3.9e29)) is none
}

test "a sigma has to be valid without its rate" {
  expect refusal_of(range(north, 1000.0, each(0.0, -0.001, 1e-15)).with_rate(2.0))
    == InvalidObservation { index: 1, flaw: :sigma_too_small }
}

test "a bearing or an angle can't have a rate other than 0" {
  sighting = each(
    bearing_to(north, 0.0, 0.5),
    bearing_from(north, 180.0, 0.5),
    angle(north, point(100.0, 0.0), 90.0, 0.5),
  )

  expect refusal_of(sighting.with_rate(each(2.0, -1.0, F64.infinity(), F64.nan())))
    == InvalidObservation { index: 1, flaw: :misplaced_rate }
  expect refusal_of(sighting.with_rate(each(0.0, -0.0))) is none
}

test "a refusal says that the rate is what's wrong" {
  expect refusal_of(range(north, 100.0, 1.0).with_rate(-1.0)) is some(negative)
    and "{negative}" == "observation 1 has a negative rate"
  expect refusal_of(bearing_to(north, 0.0, 0.5).with_rate(2.0)) is some(misplaced)
    and "{misplaced}" == "observation 1 has a rate, which only a range can have"
}

test "a rate doesn't move the limits on an offset's sigma" {
  reading = range(north, 1e29, 1e20).with_rate(500_000.0)
  expect refusal_of(reading.made_with(instrument(1, 1e30))) is none
  expect refusal_of(
    range(north, 1e6, 1.0).with_rate(1e29).made_with(instrument(1, each(0.0, -1e20)))
  ) == InvalidObservation { index: 1, flaw: :sigma_too_small }
}

test "an offset's sigma can't take any reading's expected error beyond 1e30" {
  var readings = List.filled(3, range(north, 1.0, 1.0).made_with(instrument(1, 1e16)))
  index = each(0..3)
  readings[index].rate = 0.99e20
  expect solve(readings).used.size == 3

  readings[index].rate = 1.01e20
  expect solve(readings) fails InvalidObservation { index, flaw: :out_of_range }
}

test "readings that share a wholly unknown offset can't have a rate, whatever is added to them" {
  added = each(-1e6, 0.0, 1e6)
  var readings = ranges(instrument(1, none), 0.003, [
    (100.0, 0.0, 100.0 + added),
    (0.0, 200.0, 200.0 + added),
    (-300.0, -400.0, 500.0 + added),
    (-120.0, 50.0, 130.0 + added),
    (4800.0, -3600.0, 6000.0 + added),
  ])

  (changed, index) = each((0, 1), (1, 1), (4, 4))
  readings[changed].rate = 2.0
  expect solve(readings) fails InvalidObservation { index, flaw: :unknown_distance }
}

test "an observation with several flaws is refused for the first that's checked" {
  (given, flaw) = each(
    (range(north, F64.nan(), 0.0).with_rate(-1.0), Flaw.negative_rate),
    (range(north, -1e10, 1.0).with_rate(1e30), Flaw.out_of_range),
    (range(north, -5.0, 0.0), Flaw.negative_distance),
    (angle(north, north, 10.0, 0.0), Flaw.sigma_too_small),
    (angle(north, north, 10.0, 0.0).with_rate(2.0), Flaw.misplaced_rate),
  )

  expect refusal_of(given) == InvalidObservation { index: 1, flaw }
}

test "another kind of reading is named before another offset sigma" {
  readings = [
    range(north, 100.0, 0.1).made_with(instrument(1, 2.0)),
    bearing_to(north, 0.0, 1.0).made_with(instrument(1, 3.0)),
  ]

  expect solve(readings) fails InvalidObservation { index: 1, flaw: :mixed_kinds }
}

test "an expected error beyond 1e30 is named last, if it takes an offset's sigma to get there" {
  (distance, offset_sigma, flaw) =
    each((1e10, 1.0, Flaw.out_of_range), (1.0, 1e10, Flaw.sigma_too_small))
  reading = range(north, distance, 0.0).with_rate(1e30).made_with(instrument(1, offset_sigma))
  expect refusal_of(reading) == InvalidObservation { index: 1, flaw }
}
