// Tries conflicts that dropping either of two observations resolves equally well.

import random { Rng }
import ../core/plane { heading }
import ../core/scenes { are_at, exact, origin, random_scene }
import ../core/search { best_fits }
import ../locate { Fix, Observation, Point, bearing_to, point, range, solve }

// Returns a dispute's fixes, in the order of the observations that they leave out.
fn disputed_fixes(observations: [Observation]) -> List<Fix> {
  report = solve(observations)
  expect report.verdict is :disputed(_) and report.rejected.is_empty()
  report.verdict.fixes().sorted_by(fix => fix.left_out else panic("it blames nothing"))
}

fn is_way_out(fix: Fix, left_out: Int, position: Point, chi_square: F64) -> Bool {
  fix.left_out == left_out
    and are_at([fix.position], [position], 1e-4)
    and fix.chi_square.is_near(chi_square, 1e-3)
}

test "two bearings that each put me on their landmark are both suspects" {
  (first, second) = each((180.0, 270.0), (270.0, 180.0))
  fixes = disputed_fixes([
    bearing_to(origin, first, 1.0),
    bearing_to(origin, second, 1.0),
    range(point(100.0, 0.0), 100.2, 0.3),
    range(point(0.0, 100.0), 100.2, 0.3),
  ])

  expect fixes.size == 2
  for index, remaining in [second, first] {
    expect is_way_out(fixes[index], index, origin, 0.889)
    expect (fixes[index].ellipse.bearing - remaining).to_radians().sin().abs() < 0.01
  }
}

fn tapes_with_a_repeat(first: F64) -> List<Observation> {
  [
    range(point(100.0, 0.0), first, 0.02),
    range(point(100.0, 0.0), 99.94, 0.02),
    range(point(0.0, 100.0), 100.0, 0.02),
    range(point(-100.0, 0.0), 100.0, 0.002),
  ]
}

test "two tapes that are equally far out are both suspects" {
  expect disputed_fixes(tapes_with_a_repeat(100.06)) is [first, second]
    and is_way_out(first, 0, point(0.0006, 0.0), 8.911)
    and is_way_out(second, 1, point(-0.0006, 0.0), 8.911)
}

test "a tape that's a little farther out than its repeat is rejected" {
  report = solve(tapes_with_a_repeat(100.061))
  expect report.rejected == [0]
  expect report.verdict is :unique(fix) and is_way_out(fix, 0, point(0.0006, 0.0), 8.911)
}

// Returns exact observations, and two rough ones of any kind that are about equally far out.
fn two_equal_errors(edit rng: Rng, sound_count: Size) -> List<Observation> {
  scene = random_scene(edit rng, sound_count + 2)
  var observations = scene.observations.map(given => exact(given.quantity, scene.truth, 1e-3))
  chi_square = 7.0 + F64(sound_count) + 3.0 * rng.float()
  for edit rough in observations[..2] {
    rough.sigma = 0.5
    rough.value += 0.5 * (chi_square + 0.03 * rng.float()).sqrt()
  }

  observations
}

// Returns tapes from just beside a landmark, and two bearings of it that could only be taken on it.
fn two_bearings_beside_a_landmark(edit rng: Rng, sound_count: Size) -> List<Observation> {
  side = 360.0 * rng.float()
  tapes = List.filled_by(
    sound_count,
    _ => exact(:range(heading(360.0 * rng.float()) * 100.0), heading(side) * 0.1, 0.3),
  )
  tapes + [
    bearing_to(origin, side - 10.0 - 40.0 * rng.float(), 1.0),
    bearing_to(origin, side + 10.0 + 40.0 * rng.float(), 1.0),
  ]
}

// With ten sound observations, some suspects are dropped without a new search.
test "nothing is rejected if dropping another would do as well, and each that would has a fix" {
  (is_beside_a_landmark, sound_count) = (each(false, true), each(3, 10))
  var rng = random.new(sound_count), ties = 0
  for _ in 0..20 {
    var observations = if is_beside_a_landmark {
      two_bearings_beside_a_landmark(edit rng, sound_count)
    } else {
      two_equal_errors(edit rng, sound_count)
    }

    rng.shuffle(edit observations)
    tied = best_to_drop(observations)
    report = solve(observations)
    expect tied.all(index => report.verdict.fixes().any(fix => fix.left_out == index))
    if tied.size > 1 {
      ties += 1
      expect report.verdict is :disputed(_) and report.rejected.is_empty()
    }
  }

  expect ties >= 5
}

// Returns the observations whose removal leaves a chi-square within 0.01 of the least.
fn best_to_drop(observations: [Observation]) -> List<Int> {
  indexes = List.filled_by(observations.size, index => index)
  left = indexes.map(index => {
    var others = copy observations
    _ = others.remove(index)
    best_fits(others, 0.0, panel_size: others.size)[0].chi_square
  })

  indexes.filter(index => left.all(other => left[index] <= other + 0.01))
}
