// Ranges whose expected errors grow with their lengths.

import ../core/scenes { are_at, origin, ranges }
import ../locate { Fix, Observation, Point, bearing_to, instrument, point, range, solve }
import ./reports { amount_and_sigma, axes, is_underdetermined, only_fix }

const north = Point { x: 0.0, y: 100.0 }

fn rated(readings: [Observation], rate: F64) -> List<Observation> {
  readings.map(given => given.with_rate(rate))
}

fn three_ranges() -> List<Observation> {
  ranges(none, 0.003, [(1000.0, 0.0, 1000.0), (0.0, 4000.0, 4000.0), (-300.0, -400.0, 500.0)])
}

fn five_ranges(last: F64) -> List<Observation> {
  ranges(none, 0.003, [
    (100.0, 0.0, 100.0),
    (0.0, 200.0, 200.0),
    (-300.0, -400.0, 500.0),
    (-120.0, 50.0, 130.0),
    (4800.0, -3600.0, last),
  ])
}

fn lengthened(readings: [Observation], added: F64) -> List<Observation> {
  readings.map(given => Observation { ..given, value: given.value + added })
}

test "a rate widens and turns an ellipse" {
  fix = only_fix(rated(three_ranges(), 2.0))
  expect are_at([fix.position], [origin]) and fix.left_out is none
  expect axes(fix, 4) == (0.0156, 0.0083) and fix.ellipse.bearing.round_to(1) == 141.7
}

test "a rate of 0 is the same as none, even if it replaces another" {
  fix = only_fix(three_ranges())
  expect axes(fix, 4) == (0.0073, 0.0052) and fix.ellipse.bearing.round_to(1) == 126.9
  expect solve(rated(three_ranges(), 0.0)) == solve(three_ranges())
  expect solve(rated(rated(three_ranges(), 2.0), 0.0)) == solve(three_ranges())
}

test "a sound long range is only rejected if it has no rate" {
  expect solve(five_ranges(6000.025)).rejected == [4]

  fix = only_fix(rated(five_ranges(6000.025), 2.0))
  expect are_at([fix.position], [point(-0.00043, 0.00045)], 1e-5) and fix.left_out is none
  expect fix.chi_square.round_to(2) == 2.71
  expect fix.residuals[4].amount.round_to(4) == 0.0244
  expect fix.residuals[4].sigmas.round_to(2) == 1.63
}

test "a blunder in a long range is still rejected, and measured by its whole expected error" {
  report = solve(rated(five_ranges(6000.3), 2.0))
  :unique(fix) = report.verdict else panic("expected one position")
  expect are_at([fix.position], [origin]) and report.rejected == [4]
  expect fix.residuals[4].amount.round_to(4) == 0.3 and fix.residuals[4].sigmas.round_to(1) == 20.0
}

test "both mirror images have ellipses that allow for a rate" {
  report = solve(rated([range(origin, 5.0, 0.01), range(point(6.0, 0.0), 5.0, 0.01)], 2000.0))
  :ambiguous(fixes) = report.verdict else panic("expected mirror images")
  expect are_at(fixes.map(fix => fix.position), [point(3.0, 4.0), point(3.0, -4.0)])
  expect fixes.all(fix => axes(fix, 4) == (0.0577, 0.0433)) and report.rejected.is_empty()
}

test "a beacon with a rate combines with a bearing" {
  fix = only_fix([range(north, 100.0, 0.5).with_rate(20_000.0), bearing_to(north, 0.0, 0.5)])
  expect are_at([fix.position], [origin]) and fix.left_out is none
  expect axes(fix, 2) == (6.12, 2.14) and fix.ellipse.bearing.round_to(1).floor_mod(180.0) == 0.0
}

test "a range may have a rate and an instrument, in either order" {
  meter = instrument(1, 0.05)
  is_rate_first = each(false, true)
  fix = only_fix(lengthened(five_ranges(6000.0), 0.03).map(given => {
    if is_rate_first {
      given.with_rate(2.0).made_with(meter)
    } else {
      given.made_with(meter).with_rate(2.0)
    }
  }))

  expect are_at([fix.position], [origin], 1e-4) and fix.left_out is none
  expect fix.chi_square.round_to(2) == 0.36
  expect fix.offsets is [offset]
    and offset.instrument == meter
    and amount_and_sigma(offset, 4) == (0.03, 0.0018)
}

test "a rate can make two ranges too rough to be independent" {
  pair = [range(point(-1.0, 0.0), 100.0, 0.01), range(point(1.0, 0.0), 100.0, 0.01)]
  expect solve(pair).verdict is :ambiguous(_)
  expect is_underdetermined(rated(pair, 20_000.0))
}

// With its sign, the first would have an expected error of 4, and the second of 3.5.
test "a negative range's expected error grows with its size" {
  (distance, expected_error) = each((-25.0, 5.0), (-50.0, 5.5))
  receiver = instrument(1, 200.0)
  reading = range(north, distance, 0.5).with_rate(20_000.0).made_with(receiver)
  by_hand = range(north, distance, expected_error).made_with(receiver)
  expect only_fix(three_ranges() + [reading]) == only_fix(three_ranges() + [by_hand])
}

test "readings that share a wholly unknown offset may have a rate of 0, whatever is added to them" {
  receiver = instrument(1, none)
  readings = lengthened(five_ranges(6000.0), each(-1e6, 0.0, 1e6))
    .map(given => given.made_with(receiver).with_rate(0.0))
  expect are_at([only_fix(rated(three_ranges(), 2.0) + readings).position], [origin])
}

test "a lone reading of a wholly unknown offset may have a rate, which only its offset shows" {
  (distance, offset_sigma) = each((150.0, 3.5), (-1000.0, 20.5))
  lone = range(north, distance, 0.5).with_rate(20_000.0).made_with(instrument(1, none))
  fix = only_fix(three_ranges() + [lone])
  expect Fix { ..fix, residuals: fix.residuals[..3], offsets: [] } == only_fix(three_ranges())
  expect fix.residuals[3].amount == 0.0
  expect fix.offsets[0].amount.is_near(distance - 100.0, 1e-6)
  expect fix.offsets[0].sigma.is_near(offset_sigma, 1e-4)
}

// These were taken near the origin, with an offset of about -100.
fn six_beacons(added: F64) -> List<Observation> {
  readings = ranges(instrument(1, 100.0), 0.5, [
    (100.0, 0.0, 2.0),
    (0.0, 100.0, 2.0),
    (-60.0, -80.0, -2.0),
    (-96.0, 28.0, -2.0),
    (80.0, -60.0, -2.0),
    (-80.0, 60.0, 2.0),
  ])

  rated(lengthened(readings, added), 20_000.0)
}

test "a large offset doesn't make a range with a rate look precise" {
  fix = only_fix(six_beacons(0.0))
  expect are_at([fix.position], [point(-1.056, -2.569)], 1e-3) and fix.left_out is none
  expect fix.residuals.all(residual => (residual.amount / residual.sigmas).is_near(2.54, 1e-12))
  expect fix.chi_square.round_to(2) == 2.24 and axes(fix, 2) == (4.32, 3.18)
  expect amount_and_sigma(fix.offsets[0], 2) == (-100.12, 1.05)
}

test "a rate applies to an offset's sigma even if the offset turns out to be small" {
  fix = only_fix(six_beacons(100.0))
  expect are_at([fix.position], [point(-1.053, -2.567)], 1e-3) and fix.left_out is none
  expect axes(fix, 2) == (7.65, 5.63)
}
