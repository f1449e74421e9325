// Tries a few precise observations among many rough ones, which are too many to cross in pairs.

import random { Rng }
import ../core/chi_square { tail_probability }
import ../core/fit { chi_square_at }
import ../core/plane { heading }
import ../core/scenes { InstrumentKind, are_at, exact, random_point, ranges, true_chi_square }
import ../locate { Instrument, Observation, Point, instrument, point, range, solve }
import ./reports { holds, is_taken_for_conflict, only_fix, positions }

const receiver = instrument(1, none)

test "two tapes keep both mirror images among beacons that can't tell them apart" {
  (north, south) = (point(3.0, 4.0), point(3.0, -4.0))
  var observations =
    List.filled_by(9, index => range(north + heading(5.0 * F64(index)) * 100.0, 100.0, 10.0))
  observations += [range(point(0.0, 0.0), 5.0, 0.02), range(point(6.0, 0.0), 5.0, 0.02)]
  expect are_at(positions(solve(observations)), [north, south], 0.01)
}

// Returns a precise observation of any kind, made at the origin, of landmarks that are close by.
fn precise(edit rng: Rng) -> Observation {
  (landmark, other) = (random_point(edit rng) / 10.0, random_point(edit rng) / 10.0)
  match rng.below(3) {
    0 => exact(:range(landmark), Point.zero(), 0.02)
    1 => exact(:bearing_to(landmark), Point.zero(), 0.1)
    else => exact(:angle(landmark, other), Point.zero(), 0.1)
  }
}

// Returns rough ranges from the origin, to beacons that all lie to one side of it.
fn rough_crowd(edit rng: Rng) -> List<Observation> {
  (side, count) = (360.0 * rng.float(), rng.between(9, 14))
  List.filled_by(count, _ => {
    beacon = heading(side + 60.0 * rng.float()) * (100.0 + 100.0 * rng.float())
    exact(:range(beacon), Point.zero(), 20.0)
  })
}

test "a position is never lost to observations that agree with it" {
  has_blunder = each(false, true)
  var rng = random.new(1), compared = 0
  for _ in 0..200 {
    pair = [precise(edit rng), precise(edit rng)]
    var observations = rough_crowd(edit rng) + pair
    wanted =
      positions(solve(pair)).filter(position => true_chi_square(observations, position) < 5.0)
    if wanted.size < 2 { continue }

    compared += 1
    if has_blunder { observations[rng.below(9)].value += 5000.0 }
    report = solve(observations)
    expect wanted.all(position => holds(report, position))
  }

  expect compared >= 40
}

test "a receiver keeps both of its positions among beacons that can't tell them apart" {
  (far, near) = (point(-9.978, -6.919), point(-0.182, 1.244))
  var observations =
    List.filled_by(12, index => range(near + heading(5.0 * F64(index)) * 100.0, 100.0, 40.0))
  if each<Int?>(none, each(0..12)) is some(culprit) { observations[culprit].value += 5000.0 }
  observations += ranges(receiver, 0.02, [(0.0, 0.0, 20.0), (10.0, 0.0, 29.0), (0.0, 10.0, 27.5)])
  expect are_at(positions(solve(observations)), [far, near], 0.05)
}

fn far_ranges(distances: [F64; 8], sigma: F64) -> List<Observation> {
  beacons = [
    point(1000.0, 0.0),
    point(0.0, 1000.0),
    point(-1000.0, 0.0),
    point(0.0, -1000.0),
    point(600.0, 800.0),
    point(-600.0, -800.0),
    point(800.0, -600.0),
    point(-800.0, 600.0),
  ]
  List.filled_by(8, index => range(beacons[index], distances[index], sigma))
}

test "rough, distant beacons don't move a precise receiver far away" {
  precise_ranges =
    ranges(receiver, 0.02, [(-10.0, 15.0, 18.03), (-5.0, 5.0, 7.07), (0.0, 20.0, 20.0)])
  rough = far_ranges([930.0, 1040.0, 1130.0, 940.0, 900.0, 1050.0, 880.0, 1000.0], 100.0)
  fix = only_fix(precise_ranges + rough)
  expect are_at([fix.position], [point(0.02, -0.05)], 0.005)
  expect fix.chi_square.round_to(2) == 5.39 and fix.left_out is none
}

test "rough, distant beacons get no sound reading blamed, in either order" {
  (precise_ranges, distances, chi_square) = each(
    (
      ranges(receiver, 0.02, [(-5.0, 0.0, 5.0), (5.0, 10.0, 11.18), (20.0, -15.0, 25.0)]),
      [970.0, 1020.0, 1080.0, 1030.0, 1060.0, 1040.0, 970.0, 1000.0],
      5.88,
    ),
    (
      ranges(receiver, 0.02, [(-5.0, -5.0, 7.07), (5.0, -5.0, 7.07), (10.0, 0.0, 10.0)]),
      [980.0, 1040.0, 970.0, 1020.0, 990.0, 970.0, 920.0, 980.0],
      4.44,
    ),
    (
      ranges(receiver, 0.02, [
        (0.0, -5.0, 5.0),
        (0.0, 10.0, 10.0),
        (15.0, 20.0, 25.0),
        (20.0, -5.0, 20.62),
      ]),
      [920.0, 1020.0, 1060.0, 1040.0, 960.0, 1060.0, 940.0, 950.0],
      9.33,
    ),
  )

  var observations = precise_ranges + far_ranges(distances, 50.0)
  if each(false, true) { observations.reverse() }
  fix = only_fix(observations)
  expect are_at([fix.position], [Point.zero()], 0.01)
  expect fix.chi_square.round_to(2) == chi_square and fix.left_out is none
}

// Returns noisy readings, made at the origin, of landmarks up to `reach` away along each axis.
fn sound_readings(
  edit rng: Rng,
  kind: InstrumentKind,
  count: Size,
  reach: F64,
  sigma: F64,
) -> List<Observation> {
  List.filled_by(count, _ => {
    (landmark, other) =
      (random_point(edit rng) * (reach / 100.0), random_point(edit rng) * (reach / 100.0))
    var reading = exact(kind.aimed_at(landmark, other), Point.zero(), sigma)
    reading.value += sigma * rng.normal()
    if kind is :receiver { reading.value = reading.value.abs() }
    reading
  })
}

// Returns an instrument's precise readings of close landmarks, and then a crowd of rough ones of
// distant landmarks, which may be plain or have an instrument of their own.
fn precise_among_rough(edit rng: Rng, kind: InstrumentKind, count: Size) -> List<Observation> {
  own = instrument(1, if rng.chance(0.8) { none } else { 100.0 })
  other: Instrument? = if rng.chance(0.8) { none } else { instrument(2, none) }
  (crowd_size, reach) = (rng.between(7, 10), F64(10).pow(2.7 + rng.float()))
  rough = if rng.chance(0.7) {
    sound_readings(edit rng, :receiver, crowd_size, reach, reach / 10.0)
  } else {
    sound_readings(edit rng, :compass, crowd_size, reach, 5.0)
  }

  sound_readings(edit rng, kind, count, 20.0, 0.02).map(reading => reading.made_with(own))
    + rough.map(reading => Observation { ..reading, instrument: other })
}

test "any mix of rough and precise readings that agree gets its best fit, and no blame" {
  set_time_limit(120s)
  (kind, rounds) =
    each((InstrumentKind.receiver, 200), (InstrumentKind.compass, 30), (InstrumentKind.sextant, 30))
  var rng = random.new(1)
  for round in 0..rounds {
    var observations = precise_among_rough(edit rng, kind, 3 + round % 3)
    rng.shuffle(edit observations)
    at_truth = chi_square_at(observations, Point.zero())
    if tail_probability(at_truth, observations.size - 4) < 0.001 { continue }

    report = solve(observations)
    expect report.verdict.fixes().first() is some(best) and best.chi_square <= at_truth
    expect not is_taken_for_conflict(report)
  }
}

test "a blunder among rough and precise readings leaves the best fit to the others" {
  set_time_limit(120s)
  var rng = random.new(1)
  for _ in 0..60 {
    var observations = precise_among_rough(edit rng, :receiver, 5)
    at_truth = chi_square_at(observations[1..], Point.zero())
    observations[0].value += 30.0
    rng.shuffle(edit observations)
    expect solve(observations).verdict.fixes().first() is some(best) and best.chi_square <= at_truth
  }
}
