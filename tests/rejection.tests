// Tries what's reported once an observation has been left out.

import random
import ../core/plane { heading }
import ../core/scenes { are_at, exact, origin, random_point, random_scene }
import ../locate { Observation, Point, angle, bearing_from, bearing_to, point, range, solve }
import ./reports { is_underdetermined, positions }

test "a fix that leaves out an observation is what the others would give alone" {
  count = each(3, 4, 6, 12)
  options = locate.Options { confidence: each(0.3935, 0.95) }
  var rng = random.new(count), compared = 0
  for _ in 0..25 {
    var scene = random_scene(edit rng, count)
    _ = scene.blunder(edit rng)
    for fix in solve(scene.observations, options).verdict.fixes() {
      var others = copy scene.observations
      _ = others.remove(fix.left_out else continue)
      compared += 1
      expect solve(others, options).verdict.fixes().any(alone => {
        are_at([alone.ellipse.center], [fix.position], 1e-4)
          and (alone.ellipse.semi_major / fix.ellipse.semi_major).is_near(1.0, 1e-4)
          and (alone.ellipse.semi_minor / fix.ellipse.semi_minor).is_near(1.0, 1e-4)
          and alone.ellipse.bearing.is_near(fix.ellipse.bearing, 1e-2)
          and alone.left_out is none
      })
    }
  }

  expect compared >= 20
}

test "there's no position if one way out of a conflict leaves a whole circle" {
  // The last circle just reaches the second, but if it's the wrong one, only repeats are left.
  inner = range(origin, each(9.98, 10.02), 0.1)  // These rank the two ways out in both orders.
  outer = range(origin, 10.4, 0.1)
  neighbor = range(point(30.0, 0.0), 19.2, 0.1)
  expect solve([outer, neighbor]).verdict is :unique(_)
  expect solve([inner, outer, neighbor]).verdict is :conflicting
}

test "there's no position if one way out of a conflict leaves a whole line" {
  near = bearing_from(origin, 0.0, 1.0)
  far = bearing_from(point(0.0, -1000.0), 0.0, 1.0)
  beside = range(point(20.0, 50.0), 5.0, 0.1)
  expect solve([far, beside]).verdict is :unique(_)
  expect solve([near, far, beside]).verdict is :conflicting
}

test "there's no position if one way out of a conflict leaves any distance open" {
  post = point(23.5, -1.0)
  sound: List<Observation> = [
    bearing_to(post, 151.0, 1.0),
    angle(post, point(30.0, -8.4), -1.0, 0.6),
  ]
  expect is_underdetermined(sound)
  expect solve(sound + [bearing_to(point(32.0, 20.0), 63.0, 1.0)]).verdict is :conflicting
}

test "sound observations aren't blamed for being too few to give a position" {
  count = each(2, 3)
  var rng = random.new(count), compared = 0
  for _ in 0..200 {
    truth = heading(360.0 * rng.float()) * 50_000.0
    sound = List.filled_by(count, _ => {
      (landmark, other) = (random_point(edit rng), random_point(edit rng))
      exact(if rng.chance(0.3) { :bearing_to(landmark) } else { :angle(landmark, other) }, truth)
    })

    if not is_underdetermined(sound) { continue }
    compared += 1
    stray = random_scene(edit rng, 1).observations
    expect solve(sound + stray).verdict.fixes().all(fix => fix.left_out is none)
  }

  expect compared >= 50
}

test "a rejected range doesn't make a position of a fit at infinity" {
  northward = angle(point(0.0, 100.0), point(0.0, 150.0), 0.0, 0.1)
  eastward = angle(point(80.0, 0.0), point(140.0, 0.0), 0.0, 0.1)
  report = solve([northward, northward, eastward, eastward, range(point(50.0, 50.0), 5.0, 0.1)])
  expect report.rejected == [4] and are_at(positions(report), [origin])
}

test "a rejected range doesn't rule out a far crossing" {
  northward = angle(point(0.0, 100.0), point(0.0, 150.0), 0.02, 0.1)
  eastward = angle(point(80.0, 0.0), point(140.0, 0.0), each(-0.02, 0.02), 0.1)
  report = solve([northward, northward, eastward, eastward, range(point(50.0, 50.0), 5.0, 0.1)])
  expect report.rejected == [4]
  expect positions(report).sorted_by(place => place.length()) is [near, far]
    and near.length() <= 0.2
    and far.length() > 50_000.0
}

fn row_of_ranges(count: Size, position: Point) -> List<Observation> {
  List.filled_by(count, index => exact(:range(point(10.0 * F64(index), 0.0)), position))
}

// With more than eight observations, some culprits are dropped without a new search.
test "mirror images survive any rejection, however wild the blunder or close the images" {
  (north, south) =
    each((point(13.0, 9.0), point(13.0, -9.0)), (point(13.0, 0.3), point(13.0, -0.3)))
  var observations = row_of_ranges(12, north)
  culprit = each(0..12)
  observations[culprit].value *= each(0.0, 0.5, 2.0, 1000.0)
  report = solve(observations)
  expect report.rejected == [culprit] and are_at(positions(report), [north, south], 1e-4)
}
