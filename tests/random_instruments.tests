// Tries the package's rules on random scenes with instruments, where the true position is known.

import random
import ../core/plane { heading, shortest_turn }
import ../core/scenes { Scene, Tool, instrument_scene, observed, random_scene }
import ../locate { Fix, instrument, solve }

// Returns a fix as it would be without the first observation, which has an instrument to itself.
fn without_first(fix: Fix) -> Fix {
  Fix {
    ..fix,
    residuals: fix.residuals[1..],
    offsets: fix.offsets[1..],
    left_out: fix.left_out.map(index => index - 1),
  }
}

test "a lone reading with an unknown offset changes nothing else in any report" {
  (has_instruments, has_blunder) = (each(false, true), each(false, true))
  var rng = random.new(1)
  for round in 0..12 {
    spare = [0, 1, 2, 7][round % 4]
    var scene = if has_instruments {
      instrument_scene(edit rng, spare)
    } else {
      random_scene(edit rng, spare + 2)
    }

    if has_blunder { _ = scene.blunder(edit rng) }
    lone = observed(Tool.all[round % 3].quantity(edit rng), 1e6 * rng.normal())
      .made_with(instrument(-1, none))

    (before, after) = (solve(scene.observations), solve([lone] + scene.observations))
    expect after.used[0] == 0 and after.verdict.fixes().all(fix => fix.residuals[0].amount == 0.0)
    expect after.verdict.fixes().map(fix => without_first(fix)) == before.verdict.fixes()
    expect (after.verdict is :conflicting) == (before.verdict is :conflicting)
  }
}

fn holds(scene: Scene) -> Bool {
  solve(scene.observations).verdict.fixes().any(fix => fix.ellipse.contains(scene.truth))
}

// The bounds are about three standard deviations from 95% of 200.
test "an ellipse holds the true position 95% of the time, with any mix of instruments" {
  spare = each(0, 1, 3)
  var rng = random.new(spare), held = 0
  for _ in 0..200 {
    if holds(instrument_scene(edit rng, spare)) { held += 1 }
  }

  expect 181 <= held <= 199
}

// The bounds are about three standard deviations from 95% and 68% of 150.
test "an ellipse holds the true position, and a sigma the true offset, as often as they promise" {
  (tool, offset_sigma) = (each(Tool.all), each<F64?>(none, 4.0))
  var rng = random.new(1), held = 0, offsets_held = 0
  for _ in 0..150 {
    var scene = random_scene(edit rng, 0)
    offset = scene.measure(edit rng, tool, offset_sigma, 4)
    fix = solve(scene.observations).verdict
        .fixes()
        .first_where(fix => fix.ellipse.contains(scene.truth))
      else continue
    held += 1
    if shortest_turn(fix.offsets[0].amount - offset).abs() <= fix.offsets[0].sigma {
      offsets_held += 1
    }
  }

  expect 134 <= held <= 149 and 84 <= offsets_held <= 119
}

// The linear ellipse would hold about 84% of these, since the region is longer on its far side.
test "a receiver's ellipse holds the true position from outside its beacons" {
  var rng = random.new(1), held = 0, located = 0
  for _ in 0..400 {
    var scene = Scene { truth: heading(360.0 * rng.float()) * 800.0, observations: [] }
    _ = scene.measure(edit rng, :receiver, none, 3)
    fixes = solve(scene.observations).verdict.fixes()
    if not fixes.is_empty() { located += 1 }
    if fixes.any(fix => fix.ellipse.contains(scene.truth)) { held += 1 }
  }

  expect located >= 300 and held * 100 >= located * 90
}
