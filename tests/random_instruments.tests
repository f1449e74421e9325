// Tries the package's rules on random scenes with instruments, where the true position is known.

import random
import ../core/plane { heading, shortest_turn }
import ../core/scenes {
  InstrumentKind, Scene, exact, instrument_scene, observed, random_point, random_scene,
  true_residual,
}
import ../locate { Fix, Observation, Offset, Options, Point, instrument, solve }
import ./reports { holds, is_taken_for_conflict, positions }

// Returns a fix as it would be without the first observation, which has an instrument to itself.
fn without_first(fix: Fix) -> Fix {
  Fix {
    ..fix,
    residuals: fix.residuals[1..],
    offsets: fix.offsets[1..],
    left_out: fix.left_out.map(index => index - 1),
  }
}

test "a lone reading with an unknown offset changes nothing else in any report" {
  (has_instruments, has_blunder) = (each(false, true), each(false, true))
  var rng = random.new(1)
  for round in 0..12 {
    spare = [0, 1, 2, 7][round % 4]
    var scene = if has_instruments {
      instrument_scene(edit rng, spare)
    } else {
      random_scene(edit rng, spare + 2)
    }

    if has_blunder { _ = scene.blunder(edit rng) }
    lone = observed(InstrumentKind.all[round % 3].quantity(edit rng), 1e6 * rng.normal())
      .made_with(instrument(-1, none))

    (before, after) = (solve(scene.observations), solve([lone] + scene.observations))
    expect after.used[0] == 0 and after.verdict.fixes().all(fix => fix.residuals[0].amount == 0.0)
    expect after.verdict.fixes().map(fix => without_first(fix)) == before.verdict.fixes()
    expect (after.verdict is :conflicting) == (before.verdict is :conflicting)
  }
}

// The bounds are about three standard deviations from 95% of 200.
test "an ellipse holds the true position 95% of the time, with any mix of instruments" {
  set_time_limit(120s)
  spare = each(0, 1, 3)
  var rng = random.new(spare), held = 0
  for _ in 0..200 {
    scene = instrument_scene(edit rng, spare)
    if holds(solve(scene.observations), scene.truth) { held += 1 }
  }

  expect 181 <= held <= 199
}

// The bounds are about three standard deviations from 95% and 68% of 150.
test "an ellipse holds the true position, and a sigma the true offset, as often as they promise" {
  set_time_limit(120s)
  (kind, offset_sigma) = (each(InstrumentKind.all), each<F64?>(none, 4.0))
  var rng = random.new(1), held = 0, offsets_held = 0
  for _ in 0..150 {
    var scene = random_scene(edit rng, 0)
    offset = scene.measure(edit rng, kind, offset_sigma, 4)
    fix = solve(scene.observations).verdict
        .fixes()
        .first_where(fix => fix.ellipse.contains(scene.truth))
      else continue
    held += 1
    if shortest_turn(fix.offsets[0].amount - offset).abs() <= fix.offsets[0].sigma {
      offsets_held += 1
    }
  }

  expect 134 <= held <= 149 and 84 <= offsets_held <= 119
}

// The linear ellipse would hold about 84% of these, since the region is longer on its far side.
test "a receiver's ellipse holds the true position from outside its beacons" {
  set_time_limit(120s)
  var rng = random.new(1), held = 0, located = 0
  for _ in 0..400 {
    var scene = Scene { truth: heading(360.0 * rng.float()) * 800.0, observations: [] }
    _ = scene.measure(edit rng, :receiver, none, 3)
    report = solve(scene.observations)
    if not positions(report).is_empty() { located += 1 }
    if holds(report, scene.truth) { held += 1 }
  }

  expect located >= 300 and held * 100 >= located * 90
}

// Normal errors alone would put about 1 in 400 beyond three sigmas.
test "where an ellipse holds the true position, the true offset is within three sigmas" {
  set_time_limit(120s)
  (kind, rounds) = each(
    (InstrumentKind.receiver, 200),
    (InstrumentKind.compass, 100),
    (InstrumentKind.sextant, 50),
  )
  var rng = random.new(1), held = 0, missed = 0
  for round in 0..rounds {
    truth = heading(360.0 * rng.float()) * (100.0 + 300.0 * rng.float())
    own = instrument(1, if round % 3 == 0 { 100.0 } else { none })
    offset = 30.0 * rng.normal()
    observations = List.filled_by(3, index => {
      var given = exact(kind.quantity(edit rng), truth, 1.0)
      given.value += rng.normal()
      if index == 0 and round % 4 == 0 { return given }
      Observation { ..given, value: given.value + offset, instrument: own }
    })

    for fix in solve(observations).verdict.fixes().filter(found => found.ellipse.contains(truth)) {
      held += 1
      error = fix.offsets[0].amount - offset
      size = (if kind is :receiver { error } else { shortest_turn(error) }).abs()
      if size > 3.0 * fix.offsets[0].sigma { missed += 1 }
    }
  }

  expect held >= rounds * 3 / 4
  expect missed <= 1
}

fn is_same_fix(a: Fix, b: Fix) -> Bool {
  (a.position - b.position).length() <= 1e-3 * a.ellipse.semi_major
    and a.chi_square.is_near(b.chi_square, 1e-4)
    and (a.ellipse.semi_major / b.ellipse.semi_major).is_near(1.0, 1e-3)
    and (a.ellipse.semi_minor / b.ellipse.semi_minor).is_near(1.0, 1e-3)
}

test "adding to every reading of an unknown offset changes that offset and nothing else" {
  (kind, has_blunder) = (each(InstrumentKind.all), each(false, true))
  var rng = random.new(1)
  for _ in 0..12 {
    var scene = random_scene(edit rng, rng.below(2))
    _ = scene.measure(edit rng, kind, none, rng.between(3, 4))
    if has_blunder { _ = scene.blunder(edit rng) }
    added = F64(10).pow(7.0 * rng.float()) * rng.normal()
    shifted = scene.observations.map(given => {
      Observation {
        ..given,
        value: given.value + if given.instrument is none { 0.0 } else { added },
      }
    })

    (before, after) = (solve(scene.observations), solve(shifted))
    expect after.rejected == before.rejected
      and after.verdict.fixes().size == before.verdict.fixes().size
    expect (after.verdict is :conflicting) == (before.verdict is :conflicting)
    for old_fix in before.verdict.fixes() {
      expect after.verdict.fixes().any(fix => {
        (offset, old_offset) = (fix.offsets[0], old_fix.offsets[0])
        surplus = offset.amount - old_offset.amount - added
        is_same_fix(fix, old_fix)
          and fix.left_out == old_fix.left_out
          and (offset.sigma / old_offset.sigma).is_near(1.0, 1e-3)
          and (if kind is :receiver { surplus } else { shortest_turn(surplus) }).abs()
            < 1e-3 * offset.sigma
      })
    }
  }
}

// Returns a residual by the tests' own formulas, with the offsets given and not fitted.
fn true_residual_with(given: Observation, position: Point, offsets: [Offset]) -> F64 {
  amount = offsets.first_where(offset => given.instrument == offset.instrument)?.amount else 0.0
  true_residual(Observation { ..given, value: given.value - amount }, position)
}

fn true_chi_square_of(fix: Fix, observations: [Observation]) -> F64 {
  var total = fix.offsets.sum(
    offset => (offset.amount / (offset.instrument.offset_sigma else F64.infinity())).powi(2)
  )
  for index, given in observations {
    if fix.left_out != index {
      total += (true_residual_with(given, fix.position, fix.offsets) / given.sigma).powi(2)
    }
  }

  total
}

test "each fix is a least squares fit of its position and its offsets together" {
  set_time_limit(120s)
  has_blunder = each(false, true)
  var rng = random.new(1)
  for _ in 0..60 {
    var scene = instrument_scene(edit rng, rng.below(4))
    if has_blunder { _ = scene.blunder(edit rng) }
    for fix in solve(scene.observations).verdict.fixes() {
      for index, given in scene.observations {
        expect fix.residuals[index].amount.is_near(
          true_residual_with(given, fix.position, fix.offsets),
          1e-6,
        )
      }

      expect fix.chi_square.is_near(true_chi_square_of(fix, scene.observations), 1e-5)
      for _ in 0..20 {
        var nearby = copy fix
        if rng.chance(0.5) { nearby.position += random_point(edit rng) * 1e-6 }
        for edit offset in nearby.offsets { offset.amount += rng.normal() * 1e-4 }
        expect true_chi_square_of(nearby, scene.observations) >= fix.chi_square - 1e-5
      }
    }
  }
}

// The bounds are about three standard deviations from 20% of 200.
test "sound readings are taken for a conflict as often as was asked for" {
  set_time_limit(120s)
  var rng = random.new(1), false_alarms = 0
  for round in 0..200 {
    scene = instrument_scene(edit rng, 1 + round % 2)
    report = solve(scene.observations, Options { false_alarm_rate: 0.2 })
    if is_taken_for_conflict(report) { false_alarms += 1 }
  }

  expect 23 <= false_alarms <= 57
}

test "a rejected reading is the blunder, and leaves what the others would give alone" {
  set_time_limit(120s)
  spare = each(3, 8)
  var rng = random.new(spare), caught = 0
  for _ in 0..15 {
    var scene = instrument_scene(edit rng, spare)
    culprit = scene.blunder(edit rng)
    report = solve(scene.observations)
    if report.rejected.is_empty() { continue }

    caught += 1
    _ = scene.observations.remove(culprit)
    alone = solve(scene.observations).verdict.fixes()
    expect report.rejected == [culprit]
    expect report.verdict.fixes().all(fix => alone.any(other => is_same_fix(fix, other)))
  }

  expect caught >= 8
}

test "whole turns change nothing, and confidence nothing but the ellipses" {
  set_time_limit(120s)
  var rng = random.new(1)
  for _ in 0..40 {
    var scene = instrument_scene(edit rng, rng.below(2))

    // Turns can be added to a multiple of 1/1024 with no rounding.
    for edit given in scene.observations { given.value = (given.value * 1024.0).round() / 1024.0 }
    turned = scene.observations.map(given => {
      turns = if given.quantity is :range(_) { 0 } else { rng.between(-1000, 1000) }
      Observation { ..given, value: given.value + 360.0 * F64(turns) }
    })

    usual = solve(scene.observations)
    expect solve(turned) == usual

    wider = solve(scene.observations, Options { confidence: 0.999 }).verdict.fixes()
    expect wider.size == usual.verdict.fixes().size
    for index, fix in usual.verdict.fixes() {
      expect Fix { ..wider[index], ellipse: fix.ellipse } == fix
      expect wider[index].ellipse.semi_major >= fix.ellipse.semi_major
    }
  }
}
