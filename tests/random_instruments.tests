// Tries the package's rules on random scenes with instruments, where the true position is known.

import random
import ../core/scenes { Tool, instrument_scene, observed, random_scene }
import ../locate { Fix, instrument, solve }

// Returns a fix as it would be without the first observation, which has an instrument to itself.
fn without_first(fix: Fix) -> Fix {
  Fix {
    ..fix,
    residuals: fix.residuals[1..],
    offsets: fix.offsets[1..],
    left_out: fix.left_out.map(index => index - 1),
  }
}

test "a lone reading with an unknown offset changes nothing else in any report" {
  (has_instruments, has_blunder) = (each(false, true), each(false, true))
  var rng = random.new(1)
  for round in 0..12 {
    spare = [0, 1, 2, 7][round % 4]
    var scene = if has_instruments {
      instrument_scene(edit rng, spare)
    } else {
      random_scene(edit rng, spare + 2)
    }

    if has_blunder { _ = scene.blunder(edit rng) }
    lone = observed(Tool.all[round % 3].quantity(edit rng), 1e6 * rng.normal())
      .made_with(instrument(-1, none))

    (before, after) = (solve(scene.observations), solve([lone] + scene.observations))
    expect after.used[0] == 0 and after.verdict.fixes().all(fix => fix.residuals[0].amount == 0.0)
    expect after.verdict.fixes().map(fix => without_first(fix)) == before.verdict.fixes()
    expect (after.verdict is :conflicting) == (before.verdict is :conflicting)
  }
}
