// Worked cases of instruments that have offsets.

import ../core/scenes { are_at, bearings, origin, ranges }
import ../locate {
  Fix, Instrument, Observation, Offset, Options, angle, bearing_from, bearing_to, instrument, point,
  range, solve,
}
import ./reports { amount_and_sigma, axes, is_underdetermined, only_fix, positions }

fn is_at(fix: Fix, x: F64, y: F64, chi_square: F64) -> Bool {
  are_at([fix.position], [point(x, y)], 1e-3) and fix.chi_square.is_near(chi_square, 1e-3)
}

fn is_about(offset: Offset, amount: F64, sigma: F64) -> Bool {
  offset.amount.is_near(amount, 1e-3) and offset.sigma.is_near(sigma, 1e-3)
}

// The minor axis may be widened a little, where the region curves.
fn has_axes(fix: Fix, semi_major: F64, semi_minor: F64, widening: F64) -> Bool {
  (fix.ellipse.semi_major / semi_major).is_near(1.0, 3e-3)
    and 0.997 <= fix.ellipse.semi_minor / semi_minor <= 1.003 + widening
}

// These were taken at the origin.
fn four_bearings(compass: Instrument?, offset: F64 = 4.0) -> List<Observation> {
  bearings(compass, [
    (0.0, 100.0, offset),
    (100.0, 100.0, 45.0 + offset),
    (100.0, 0.0, 90.0 + offset),
    (50.0, -50.0, 135.0 + offset),
  ])
}

test "plain bearings that are all 4 degrees out give the wrong place" {
  fix = only_fix(four_bearings(none))
  expect are_at([fix.position], [point(-4.499, 9.605)], 1e-3) and fix.offsets.is_empty()
}

test "an offset with a sigma is fitted, and comes off the residuals" {
  compass = instrument(7, 5.0)
  fix = only_fix(four_bearings(compass), Options { confidence: each(0.3935, 0.95, 0.999) })
  expect is_at(fix, -0.502, 1.010, 0.571) and fix.left_out is none
  expect fix.offsets is [offset] and offset.instrument == compass and is_about(offset, 3.567, 1.647)
  expect fix.residuals.map(residual => residual.amount.round_to(3))
    == [0.142, -0.002, -0.143, 0.146]
}

fn four_ranges(offset_sigma: F64?, first: F64) -> List<Observation> {
  ranges(instrument(1, offset_sigma), 0.1, [
    (100.0, 0.0, first),
    (0.0, 100.0, 100.0),
    (-100.0, 0.0, 100.0),
    (0.0, -100.0, 100.0),
  ])
}

test "an unknown offset costs a degree of freedom" {
  fix = only_fix(four_ranges(none, 100.6))
  expect is_at(fix, -0.2996, 0.0, 9.027) and fix.offsets[0].amount.is_near(0.150, 1e-3)
  expect fix.left_out is none

  report = solve(four_ranges(none, 100.7))
  expect report.verdict is :disputed(_) and report.rejected.is_empty()
  fixes =
    report.verdict.fixes().sorted_by(way_out => way_out.left_out else panic("it blames nothing"))
  expect fixes.filter_map(way_out => way_out.left_out) == [0, 1, 2, 3]
  for index, (x, y, amount) in [
    (0.0, 0.0, 0.0),
    (-0.35, -0.35, 0.349),
    (-0.7025, 0.0, -0.0025),
    (-0.35, 0.35, 0.349),
  ] {
    expect is_at(fixes[index], x, y, 0.0) and fixes[index].offsets[0].amount.is_near(amount, 1e-3)
  }
}

test "an offset with a sigma costs no degree of freedom" {
  fix = only_fix(four_ranges(10.0, 100.7))
  expect is_at(fix, -0.3494, 0.0, 12.293) and fix.offsets[0].amount.is_near(0.175, 1e-3)
  expect fix.left_out is none
}

test "an instrument whose only reading is left out has an offset of 0, give or take its sigma" {
  stray = range(point(30.0, 40.0), 90.0, 0.1).made_with(instrument(2, 0.5))
  fix = only_fix([stray] + four_ranges(10.0, 100.0))
  expect fix.left_out == 0 and fix.residuals[0].amount.is_near(40.0, 1e-6)
  expect fix.offsets.map(offset => offset.instrument.id) == [2, 1]
  expect fix.offsets[0].amount == 0.0 and fix.offsets[0].sigma == 0.5
}

test "two instruments with the same sigma are still two" {
  fix = only_fix(four_bearings(instrument(1, 50.0), 4.0) + four_bearings(instrument(2, 50.0), -4.0))
  expect are_at([fix.position], [origin])
  expect fix.offsets.map(offset => offset.amount.round_to(2)) == [4.0, -4.0]
}

test "a compass with an unknown offset gives the right place, whatever that offset is" {
  (added, amount) = each((4.0, 4.0), (180.5, -179.5))
  fix = only_fix(four_bearings(instrument(1, none), added))
  expect is_at(fix, 0.0, 0.0, 0.0) and is_about(fix.offsets[0], amount, 1.732)
  expect has_axes(fix, 11.54, 2.58, 0.03) and fix.ellipse.bearing.is_near(152.6, 0.05)
}

// These were taken at the origin.
fn four_beacons(offset: F64) -> List<Observation> {
  ranges(instrument(1, none), 0.1, [
    (30.0, 40.0, 50.0 + offset),
    (-60.0, 80.0, 100.0 + offset),
    (-50.0, -120.0, 130.0 + offset),
    (80.0, -60.0, 100.0 + offset),
  ])
}

test "a receiver's offset can be large, or make its ranges negative" {
  offset = each(1000.0, -100.0, 3e11)
  fix = only_fix(four_beacons(offset))
  expect is_at(fix, 0.0, 0.0, 0.0) and is_about(fix.offsets[0], offset, 0.0508)
  expect has_axes(fix, 0.203, 0.155, 0.0)
}

test "a rejected reading has the offset taken off, but no say in it" {
  report = solve(four_beacons(1000.0) + ranges(instrument(1, none), 0.1, [(-70.0, 0.0, 1075.0)]))
  :unique(fix) = report.verdict else panic("expected one position")
  expect report.rejected == [4] and fix.residuals[4].amount.is_near(5.0, 1e-6)
  expect is_at(fix, 0.0, 0.0, 0.0) and is_about(fix.offsets[0], 1000.0, 0.0508)
  expect has_axes(fix, 0.203, 0.155, 0.0)
}

test "beacons in a row give mirror images, with the same offset" {
  row = ranges(instrument(1, none), 0.02, [
    (0.0, 0.0, 20.0),
    (5.0, 0.0, 19.0),
    (14.0, 0.0, 22.0),
    (21.0, 0.0, 27.0),
  ])
  :ambiguous(fixes) = solve(row).verdict else panic("expected two positions")
  expect are_at(fixes.map(fix => fix.position), [point(5.0, 12.0), point(5.0, -12.0)])
  expect fixes.all(fix => is_about(fix.offsets[0], 7.0, 0.109))
}

fn three_beacons() -> List<Observation> {
  ranges(instrument(1, none), 0.02, [(0.0, 0.0, 20.0), (10.0, 0.0, 29.0), (0.0, 10.0, 27.5)])
}

test "a second position is returned, though it needs another offset" {
  :ambiguous(fixes) = solve(three_beacons()).verdict else panic("expected two positions")
  expect fixes.sorted_by(fix => fix.position.x) is [far, near]
    and is_at(far, -9.978, -6.919, 0.0)
    and is_about(far.offsets[0], 7.858, 0.406)
    and is_at(near, -0.182, 1.244, 0.0)
    and is_about(near.offsets[0], 18.742, 0.016)
}

test "two readings with an unknown offset are underdetermined, however they're repeated" {
  var readings = each(three_beacons(), four_bearings(instrument(1, none))[..3])
  _ = readings.remove(each(0..3))
  expect is_underdetermined(readings)

  repeat = Observation { ..readings[0], value: readings[0].value + each(0.0, 30.0) }
  expect is_underdetermined(readings + [repeat])

  again = [repeat, readings[1]].map(reading => reading.made_with(instrument(2, none)))
  expect is_underdetermined(readings + again)
}

fn tape_and_compass() -> List<Observation> {
  compass = instrument(2, none)
  ranges(instrument(1, 0.5), 0.1, [(30.0, 40.0, 50.3), (-60.0, 80.0, 100.3)])
    + bearings(compass, [(0.0, 100.0, 4.0), (100.0, 100.0, 49.0)])
    + [
      bearing_from(point(100.0, 0.0), 274.0, 1.0).made_with(compass),
      range(point(0.0, -70.0), 70.0, 0.05),
    ]
}

test "instruments mix with each other and with plain observations" {
  fix = only_fix(tape_and_compass())
  expect is_at(fix, 0.0, -0.0023, 0.351) and fix.left_out is none
  expect fix.offsets is [tape, compass]
    and is_about(tape, 0.292, 0.080)
    and is_about(compass, 4.001, 0.579)
}

test "a lone reading with an unknown offset only tells that offset" {
  lone = angle(point(0.0, 100.0), point(100.0, 0.0), 97.0, 0.1).made_with(instrument(3, none))
  report = solve(tape_and_compass() + [lone])
  expect report.used.size == 7 and report.verdict is :unique(_)
  var fix = copy report.verdict.fixes()[0]
  expect fix.offsets.pop() is some(sextant) and is_about(sextant, 7.001, 0.124)
  expect fix.residuals.pop()?.amount == 0.0
  expect fix == only_fix(tape_and_compass())
}

test "a lone sighting doesn't keep a position off its landmark" {
  tapes = [point(5.0, 0.0), point(0.0, 5.0), point(-5.0, 0.0)].map(post => range(post, 5.0, 0.1))
  alone = only_fix(tapes)
  fix = only_fix(tapes + [bearing_to(alone.position, 10.0, 1.0).made_with(instrument(1, none))])
  expect fix.position == alone.position and fix.offsets[0].sigma == 180.0
}

test "repeats that disagree are suspects, though their offset is unknown" {
  repeats = ranges(instrument(2, none), 0.1, [(9.0, 9.0, 20.0), (9.0, 9.0, 25.0)])
  expect solve(four_beacons(0.0) + repeats).verdict is :disputed(fixes)
    and fixes.filter_map(fix => fix.left_out).sorted() == [4, 5]
}

// These were taken on the circle through their landmarks.
fn danger_circle(compass: Instrument) -> List<Observation> {
  bearings(compass, [(-100.0, 0.0, 319.0), (0.0, 100.0, 4.0), (100.0, 0.0, 49.0)])
}

test "an offset's sigma picks a position from the circle through the landmarks" {
  fix = only_fix(danger_circle(instrument(1, 2.0)))
  expect is_at(fix, -13.917, -99.027, 0.0) and is_about(fix.offsets[0], 0.0, 2.0)
  expect has_axes(fix, 17.80, 5.97, 0.05)
}

// Their differences only touch, at a point on the x axis, so the linear ellipse is endless.
test "an ellipse and an offset's sigma stay near their true size where curves only touch" {
  touching = ranges(instrument(1, none), 0.1, [(-40.0, 0.0, 47.0), (60.0, 0.0, 67.0)])
    + [range(point(-10.0, 0.0), 9.95, 0.1)]
  fix = only_fix(touching)
  expect 2.0 < fix.ellipse.semi_major < 4.0 and 0.07 < fix.offsets[0].sigma < 0.1
}

test "an unknown offset leaves the circle through the landmarks underdetermined" {
  var readings = danger_circle(instrument(1, none))
  if each<Int?>(none, 0, 1, 2) is some(index) { _ = readings.remove(index) }
  expect is_underdetermined(readings)
}

// These were taken at the origin with no offset, but the best fit is beside the nearest beacon.
test "an offset's sigma grows with an ellipse that was lengthened" {
  rows = each<List<(F64, F64, F64)>>(
    [(94.0, 18.0, 96.4), (105.0, 27.0, 107.6), (197.0, 2.0, 196.9)],
    [(-233.0, -70.0, 243.5), (-243.0, -71.0, 252.8), (-106.0, 18.0, 107.3), (-94.0, 11.0, 96.3)],
  )

  fix = only_fix(ranges(instrument(1, none), 1.0, rows))
  expect fix.ellipse.contains(origin) and fix.left_out is none
  expect fix.offsets[0].amount.abs() <= 3.0 * fix.offsets[0].sigma
}

test "an offset's sigma stays small where an ellipse only reaches behind a sighted landmark" {
  rows = [(0.0, 1.0, 4.0), (0.0, -100.0, 184.0), (100.0, 0.0, 94.0), (-100.0, 0.0, 274.0)]
  fix = only_fix(bearings(instrument(1, none), rows))
  expect fix.ellipse.contains(point(0.0, 2.0)) and 0.5 < fix.offsets[0].sigma < 0.6
}

const compass_points = [
  point(0.0, 100.0),
  point(100.0, 0.0),
  point(0.0, -100.0),
  point(-100.0, 0.0),
]

test "a sextant's angles all the way round show its offset" {
  fix = only_fix(List.filled_by(4, index => {
    angle(compass_points[index], compass_points[(index + 1) % 4], 90.5, 0.1)
      .made_with(instrument(1, none))
  }))

  expect is_at(fix, 0.0, 0.0, 0.0) and fix.left_out is none
  expect axes(fix, 3) == (0.214, 0.214) and amount_and_sigma(fix.offsets[0], 3) == (0.5, 0.05)
}

test "a total station is located and oriented at a map grid's coordinates" {
  (near, far) = (point(500_030.0, 5_000_040.0), point(499_920.0, 5_000_060.0))
  station = instrument(1, none)
  fix = only_fix([
    range(near, 50.0, 0.003).with_rate(2.0),
    range(far, 100.0, 0.003).with_rate(2.0),
    bearing_to(near, 0.0, 0.002).made_with(station),
    bearing_to(far, 270.0, 0.002).made_with(station),
  ])

  expect are_at([fix.position], [point(500_000.0, 5_000_000.0)], 1e-3) and fix.left_out is none
  expect axes(fix, 4) == (0.0076, 0.0044) and fix.ellipse.bearing.round() == 64.0
  expect amount_and_sigma(fix.offsets[0], 4) == (-36.8699, 0.0023)
}

test "an offset that's far beyond its sigma is a conflict" {
  readings = compass_points.map(beacon => range(beacon, 105.0, 0.1))
  report = solve(readings.map(reading => reading.made_with(instrument(1, 0.1))))
  expect report.verdict is :conflicting and report.rejected.is_empty()

  fix = only_fix(readings.map(reading => reading.made_with(instrument(1, 5.0))))
  expect is_at(fix, 0.0, 0.0, 1.0) and fix.left_out is none
  expect amount_and_sigma(fix.offsets[0], 4) == (4.9995, 0.05)
}

// Each tape is as good as a plain one with a sigma of 0.02.
test "two tapes with an instrument each give mirror images, and learn nothing of their offsets" {
  report = solve(
    ranges(instrument(1, 0.016), 0.012, [(0.0, 0.0, 5.0)])
      + ranges(instrument(2, 0.016), 0.012, [(6.0, 0.0, 5.0)])
  )

  expect report.verdict is :ambiguous(_) and report.rejected.is_empty()
  expect are_at(positions(report), [point(3.0, 4.0), point(3.0, -4.0)])
  for fix in report.verdict.fixes() {
    expect axes(fix, 4) == (0.0577, 0.0433)
    expect fix.offsets.map(offset => amount_and_sigma(offset, 4)) == [(0.0, 0.016), (0.0, 0.016)]
  }
}
