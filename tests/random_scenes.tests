// Tries the package's rules on random scenes, where the true position is known.

import random { Rng }
import ../core/scenes {
  are_at, grid_scene, noisy, random_point, random_scene, true_chi_square, true_residual,
}
import ../core/search { best_fits }
import ../locate { Observation, Point, Quantity, point, solve }
import ./reports { holds, is_taken_for_conflict, positions }

// The bounds are about three standard deviations from 95% of 600.
test "an ellipse holds the true position 95% of the time" {
  count = each(2, 3, 5)
  var rng = random.new(count), held = 0, false_alarms = 0
  for _ in 0..600 {
    scene = random_scene(edit rng, count)
    report = solve(scene.observations)
    if holds(report, scene.truth) { held += 1 }
    if is_taken_for_conflict(report) { false_alarms += 1 }
  }

  expect 554 <= held <= 586 and false_alarms <= 3
}

// The bounds are about three standard deviations from 20% of 400.
test "sound observations are taken for a conflict as often as was asked for" {
  count = each(3, 4, 5)
  var rng = random.new(count), false_alarms = 0
  for _ in 0..400 {
    scene = random_scene(edit rng, count)
    report = solve(scene.observations, locate.Options { false_alarm_rate: 0.2 })
    if is_taken_for_conflict(report) { false_alarms += 1 }
  }

  expect 56 <= false_alarms <= 104
}

test "exact observations on a grid give the true position, or none at all" {
  count = each(2, 3, 4)
  var rng = random.new(count), located = 0
  for _ in 0..300 {
    scene = grid_scene(edit rng, count)
    report = solve(scene.observations)
    if report.verdict is :underdetermined { continue }
    located += 1
    fixes = report.verdict.fixes()
    expect fixes.size <= 2 and fixes.any(fix => are_at([fix.position], [scene.truth], 1e-3))
    expect report.rejected.is_empty()
  }

  expect located >= 270
}

test "noisy ranges to landmarks along any line give both mirror images" (seed: u32) {
  var rng = random.new(seed)
  base = random_point(edit rng)
  tilt = rng.float() * 7.0
  along = point(tilt.cos(), tilt.sin())
  truth = base + along.perpendicular() * (30.0 + 50.0 * rng.float())
  var observations = List<Observation>()
  for index in 0..rng.between(2, 12) {
    observations.push(noisy(edit rng, :range(base + along * (40.0 * F64(index) - 20.0)), truth))
  }

  fixes = solve(observations, locate.Options { false_alarm_rate: 1e-12 }).verdict.fixes()
  expect fixes.size == 2
  outward = fixes[0].position - base
  expect are_at([fixes[1].position], [base + along * (2.0 * outward.dot(along)) - outward], 1e-4)
}

test "a blunder is usually rejected, and a sound observation isn't rejected in its place" {
  count = each(6, 12)
  var rng = random.new(count), caught = 0
  for _ in 0..50 {
    var scene = random_scene(edit rng, count)
    culprit = scene.blunder(edit rng)
    rejected = solve(scene.observations).rejected
    expect rejected.is_empty() or rejected == [culprit]
    caught += rejected.size
  }

  expect caught >= 40
}

test "each fix is a least squares fit that its observations agree with" (
  seed: u32,
  has_blunder: Bool,
) {
  var rng = random.new(seed)
  count = rng.between(2, 6)
  var scene = random_scene(edit rng, count)
  if has_blunder { _ = scene.blunder(edit rng) }

  for fix in solve(scene.observations).verdict.fixes() {
    for index, observation in scene.observations {
      expect fix.residuals[index].amount.is_near(true_residual(observation, fix.position), 1e-9)
    }

    // These are from the printed table, at 0.001 for 1 to 4 degrees of freedom.
    freedom = max(count - (if fix.left_out is none { 2 } else { 3 }), 1)
    limit = [10.828, 13.816, 16.267, 18.467][freedom - 1]
    var used = copy scene.observations
    if fix.left_out is some(index) { _ = used.remove(index) }
    least = true_chi_square(used, best_fits(used, 0.0)[0].position)
    expect least <= limit and fix.chi_square <= least + 13.816
    expect fix.chi_square.is_near(
      true_chi_square(scene.observations, fix.position, fix.left_out),
      1e-6,
    )
    for _ in 0..20 {
      nearby = fix.position + random_point(edit rng) * (fix.ellipse.semi_minor / 1e4)
      expect true_chi_square(scene.observations, nearby, fix.left_out) >= fix.chi_square - 1e-6
    }
  }
}

// The proof that agreement blames nothing stops at the search, so this tries the search itself.
test "no observation is blamed if the true position agrees with them all" {
  (count, limit) = each((2, 10.828), (3, 10.828), (5, 16.266), (12, 29.588))
  var rng = random.new(100 + count)
  for _ in 0..100 {
    scene = random_scene(edit rng, count)
    at_truth = true_chi_square(scene.observations, scene.truth)
    if at_truth > limit { continue }

    report = solve(scene.observations)
    fixes = report.verdict.fixes()
    expect not is_taken_for_conflict(report)
    expect fixes.is_empty() or fixes[0].chi_square <= at_truth
  }
}

test "whole turns change nothing in any scene's report" (seed: u32, has_blunder: Bool) {
  var rng = random.new(seed)
  count = rng.between(2, 5)
  var scene = random_scene(edit rng, count)
  if has_blunder { _ = scene.blunder(edit rng) }

  var turned = copy scene.observations
  for index, edit observation in scene.observations {
    if observation.quantity is :range(_) { continue }

    // Turns can be added to a multiple of 1/1024 with no rounding.
    observation.value = (observation.value * 1024.0).round() / 1024.0
    turned[index].value = observation.value + 360.0 * F64(rng.between(-1_000_000, 1_000_000))
  }

  expect solve(turned) == solve(scene.observations)
}

fn moved(observation: Observation, by: Point) -> Observation {
  quantity: Quantity = match observation.quantity {
    :range(landmark) => :range(landmark + by)
    :bearing_to(landmark) => :bearing_to(landmark + by)
    :bearing_from(landmark) => :bearing_from(landmark + by)
    :angle(from, to) => :angle(from + by, to + by)
  }

  Observation { ..observation, quantity }
}

test "positions don't depend on the observations' order, or on the map's origin" {
  shift = point(500_000.0, 5_000_000.0)
  count = each(2, 3, 10)
  var rng = random.new(count)
  for _ in 0..100 {
    observations = random_scene(edit rng, count).observations
    here = positions(solve(observations))
    there = solve(observations.reversed().map(observation => moved(observation, shift)))
    expect are_at(there.verdict.fixes().map(fix => fix.position - shift), here, 1e-3)
  }
}

fn extreme_number(edit rng: Rng) -> F64 {
  sizes = [0.0, 1e-300, 1e-30, 1e-15, 1e-9, 1e-3, 1.0, 2.0, 90.0, 180.0, 1e9, 1e18, 1e30]
  size = sizes[rng.below(sizes.size)]
  if rng.chance(0.3) { -size } else { size }
}

fn extreme_observation(edit rng: Rng) -> Observation {
  loop {
    landmark = point(extreme_number(edit rng), extreme_number(edit rng))
    quantity: Quantity = match rng.below(3) {
      0 => :range(landmark)
      1 => :bearing_to(landmark)
      else => :angle(landmark, point(extreme_number(edit rng), extreme_number(edit rng)))
    }

    observation = Observation {
      quantity,
      value: extreme_number(edit rng),
      sigma: extreme_number(edit rng),
    }

    if observation.flaw() is none { return observation }
  }
}

test "the most extreme numbers that are accepted give finite answers" (seed: u32) {
  var rng = random.new(seed), observations = List<Observation>()
  for _ in 0..rng.between(2, 4) { observations.push(extreme_observation(edit rng)) }
  confidence = each(1e-300, 0.95, 1.0 - 1e-16)
  for fix in solve(observations, locate.Options { confidence }).verdict.fixes() {
    expect fix.position.is_finite() and fix.residuals.all(residual => residual.sigmas.is_finite())
    expect 0.0 < fix.ellipse.semi_minor <= fix.ellipse.semi_major < F64.infinity()
    expect 0.0 <= fix.ellipse.bearing < 180.0
  }
}

test "extreme readings of instruments give finite answers too" {
  set_time_limit(120s)
  var rng = random.new(1), located = 0
  for round in 0..300 {
    offset_sigma: F64? = if rng.chance(0.5) { none } else { extreme_number(edit rng) }
    var readings = List<Observation>()
    for _ in 0..rng.between(3, 5) {
      given = extreme_observation(edit rng)
      id = match given.quantity {
        :range(_) => 0
        :angle(_, _) => 1
        else => 2
      }

      reading = given.made_with(locate.instrument(id, offset_sigma))
      readings.push(if reading.flaw_after(none) is none { reading } else { given })
    }

    confidence = [1e-300, 0.95, 1.0 - 1e-16][round % 3]
    for fix in solve(readings, locate.Options { confidence }).verdict.fixes() {
      located += 1
      expect fix.position.is_finite() and fix.residuals.all(residual => residual.sigmas.is_finite())
      expect 0.0 < fix.ellipse.semi_minor <= fix.ellipse.semi_major < F64.infinity()
      expect fix.offsets.all(
        offset => offset.amount.is_finite() and 0.0 < offset.sigma < F64.infinity()
      )
    }
  }

  expect located >= 50
}

test "one blunder is found among three hundred observations" {
  var rng = random.new(1)
  var scene = random_scene(edit rng, 300)
  scene.observations[123].value += 100.0
  report = solve(scene.observations)
  expect report.rejected == [123] and holds(report, scene.truth)
}
