// Tries each statistical limit from just inside and just outside. The scenes are built so that
// their chi-square is known beforehand, and the limits come from printed tables.

import ../core/scenes { are_at, origin }
import ../locate { Observation, Options, Point, bearing_from, point, range, solve }

const north_image = Point { x: 3.0, y: 4.0 }
const south_image = Point { x: 3.0, y: -4.0 }

// Returns `count` observations whose best fit has this chi-square.
fn misfitting_by(chi_square: F64, count: Size) -> List<Observation> {
  error = 0.1 * (chi_square / 2.0).sqrt()
  short = range(origin, 100.0 - error, 0.1)
  if count == 2 { return [short, range(point(200.0, 0.0), 100.0 - error, 0.1)] }

  var observations = List.filled(count - 2, bearing_from(origin, 90.0, 0.1))
  observations += [short, range(origin, 100.0 + error, 0.1)]
  observations
}

// Returns ranges that fit both images, and are too precise to let other observations move them.
fn mirrored_ranges(count: Size) -> List<Observation> {
  List.filled_by(count, index => range(point(6.0 * F64(index % 2), 0.0), 5.0, 1e-4))
}

// Returns a range that's exact at one image, and adds `chi_square` at the other.
fn favoring(image: Point, chi_square: F64) -> Observation {
  range(point(image.x, image.y * 26.0), 100.0, 8.0 / chi_square.sqrt())
}

test "observations agree up to the tabled chi-square, and no further" {
  (count, options, limit) = each(
    (2, Options {}, 10.828),
    (3, Options {}, 10.828),
    (4, Options {}, 13.816),
    (5, Options {}, 16.266),
    (12, Options {}, 29.588),
    (4, Options { false_alarm_rate: 0.05 }, 5.991),
    (12, Options { false_alarm_rate: 0.05 }, 18.307),
  )

  inside = solve(misfitting_by(limit - 0.01, count), options)
  expect inside.verdict is :unique(fix) and fix.left_out is none

  outside = solve(misfitting_by(limit + 0.01, count), options)
  expect outside.verdict is not :underdetermined
  expect outside.verdict.fixes().all(other => other.left_out is not none)
}

test "what's left after a rejection is held to the limit for its own count" {
  (count, limit) = each((3, 10.828), (4, 13.816), (12, 29.588))
  blunder = range(origin, 150.0, 0.1)
  expect solve(misfitting_by(limit - 0.01, count) + [blunder]).rejected == [count]
  expect solve(misfitting_by(limit + 0.01, count) + [blunder]).verdict is :conflicting
}

// With this many observations, both images pass the test of consistency.
test "a second position is returned if it's within the margin of the best" {
  (false_alarm_rate, margin) = each((0.05, 5.991), (0.001, 13.816), (1e-6, 27.631))
  (excess, wanted) = each((-0.01, 2), (0.01, 1))
  observations = mirrored_ranges(40) + [favoring(north_image, margin + excess)]
  fixes = solve(observations, Options { false_alarm_rate }).verdict.fixes()
  expect fixes.size == wanted and are_at([fixes[0].position], [north_image])
}

test "a second position within the margin needn't be consistent too" {
  (chi_square, wanted) = each((10.82, 2), (10.84, 2), (13.81, 2), (13.82, 1))
  report = solve(mirrored_ranges(2) + [favoring(north_image, chi_square)])
  expect report.verdict.fixes().size == wanted
}

test "a second suspect makes a dispute if it's within the margin of the best" {
  rivals = mirrored_ranges(40) + [favoring(north_image, 400.0), favoring(south_image, 400.0)]
  expect solve(rivals + [favoring(north_image, 13.8)]).verdict is :disputed(fixes)
    and fixes.filter_map(fix => fix.left_out) == [41, 40]
  expect solve(rivals + [favoring(north_image, 13.83)]).rejected == [41]
}

// Returns two rough ranges that add these amounts to chi-square, and three that hold the position.
fn two_suspects(first: F64, second: F64) -> List<Observation> {
  [first, second].map(chi_square => range(point(3.0, 104.0), 92.0, 8.0 / chi_square.sqrt()))
    + mirrored_ranges(2)
    + [range(point(3.0, 9.0), 5.0, 1e-4)]
}

test "two suspects tie if they leave chi-squares within 0.01" {
  expect solve(two_suspects(10.0, 10.0099)).verdict is :disputed(fixes)
    and fixes.filter_map(fix => fix.left_out) == [1, 0]
  expect solve(two_suspects(10.0, 10.0101)).rejected == [1]
}

// The limit is 13.8155. Rule 6 allows no fix past it, and rule 8 allows no rejection.
test "a tie across the chi-square limit is a conflict" {
  expect solve(two_suspects(13.812, 13.815)).verdict is :disputed(_)
  expect solve(two_suspects(13.812, 13.819)).verdict is :conflicting
  expect solve(two_suspects(13.812, 13.823)).rejected == [1]
}
