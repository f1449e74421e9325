// Tries conflicts, and what's reported once an observation has been left out.

import random
import ../core/plane { heading }
import ../core/scenes { are_at, exact, one_of_each_kind, origin, random_point, random_scene }
import ../locate {
  Observation, Options, Point, angle, bearing_from, bearing_to, point, range, solve,
}
import ./reports { is_underdetermined, positions }

test "curves that are nowhere near meeting conflict" {
  east = point(10.0, 0.0)
  expect solve([range(origin, 2.0, 0.1), range(east, each(2.0, 20.0), 0.1)]).verdict is :conflicting
  expect solve([bearing_from(origin, 330.0, 1.0), bearing_from(east, 30.0, 1.0)]).verdict
    is :conflicting
}

// Returns exact ranges to landmarks that are spread around a circle.
fn ring_of_ranges(count: Size, position: Point) -> List<Observation> {
  List.filled_by(count, index => {
    exact(:range(heading(360.0 * F64(index) / F64(count)) * 50.0), position)
  })
}

test "a blunder is rejected, and its residual shows how far out it is" {
  truth = point(3.0, 4.0)
  var observations = one_of_each_kind().map(quantity => exact(quantity, truth))
  observations += ring_of_ranges(each(1, 8), truth)
  culprit = each(0..observations.size)
  blunder = each(9.0, 170.0)
  observations[culprit].value += blunder

  report = solve(observations)
  :unique(fix) = report.verdict else panic("expected one position")
  expect are_at([fix.position], [truth]) and fix.residuals[culprit].amount.is_near(blunder, 1e-5)
  expect report.rejected == [culprit] and report.used.size == observations.size - 1
}

test "mirror images survive a rejection" {
  var observations =
    [0.0, 10.0, 20.0, 35.0].map(x => exact(:range(point(x, 0.0)), point(13.0, 9.0)))
  observations[1].value += 6.0
  report = solve(observations)
  expect report.verdict is :ambiguous(_) and report.used == [0, 2, 3] and report.rejected == [1]
  expect are_at(positions(report), [point(13.0, 9.0), point(13.0, -9.0)])
}

test "with a blunder among three ranges, any of them could be to blame" {
  truth = point(0.0, -70.0)
  var observations = ring_of_ranges(3, truth)
  observations[2].value += 5.0
  report = solve(observations)
  :disputed(fixes) = report.verdict else panic("expected a dispute")
  expect fixes.size == 6 and report.used == [0, 1, 2] and report.rejected.is_empty()
  expect fixes.any(fix => fix.left_out == 2 and are_at([fix.position], [truth]))
}

test "a slight conflict is blamed on the worst observation, if the choice hardly moves the fix" {
  var observations = ring_of_ranges(20, origin)
  observations[3].value += 0.52
  observations[8].value += 0.5
  report = solve(observations)
  expect report.verdict is :unique(_) and report.rejected == [3]
}

test "two blunders are a conflict" {
  var observations = ring_of_ranges(7, origin)
  observations[1].value += 5.0
  observations[4].value += 8.0
  report = solve(observations)
  expect report.verdict is :conflicting and report.used.size == 7
}

test "a lower false alarm rate tolerates a larger misfit" {
  var observations = ring_of_ranges(8, origin)
  observations[5].value += 0.6
  expect solve(observations).rejected == [5]
  expect solve(observations, Options { false_alarm_rate: 1e-6 }).rejected.is_empty()
}

test "a suspect with a huge ellipse doesn't hide the others, whichever comes first" {
  sightings = [
    bearing_from(point(57.03222, 52.73099), 308.4201, 0.35809),
    bearing_from(point(79.01344, 74.29764), 280.42342, 0.00001),
    bearing_from(point(93.5415, 68.78325), 281.49454, 0.27696),
  ]

  first = each(0..3)
  report = solve(List.filled_by(3, index => sightings[(first + index) % 3]))
  expect report.verdict is :disputed(fixes) and fixes.size == 3
}

test "a fix that leaves out an observation is what the others would give alone" {
  count = each(3, 4, 6, 12)
  options = Options { confidence: each(0.3935, 0.95) }
  var rng = random.new(count), compared = 0
  for _ in 0..25 {
    var scene = random_scene(edit rng, count)
    _ = scene.blunder(edit rng)
    for fix in solve(scene.observations, options).verdict.fixes() {
      var others = copy scene.observations
      _ = others.remove(fix.left_out else continue)
      compared += 1
      expect solve(others, options).verdict.fixes().any(alone => {
        are_at([alone.ellipse.center], [fix.position], 1e-4)
          and (alone.ellipse.semi_major / fix.ellipse.semi_major).is_near(1.0, 1e-4)
          and (alone.ellipse.semi_minor / fix.ellipse.semi_minor).is_near(1.0, 1e-4)
          and alone.ellipse.bearing.is_near(fix.ellipse.bearing, 1e-2)
          and alone.left_out is none
      })
    }
  }

  expect compared >= 20
}

test "there's no position if one way out of a conflict leaves a whole circle" {
  // The last circle just reaches the second, but if it's the wrong one, only repeats are left.
  inner = range(origin, each(9.98, 10.02), 0.1)  // These rank the two ways out in both orders.
  outer = range(origin, 10.4, 0.1)
  neighbor = range(point(30.0, 0.0), 19.2, 0.1)
  expect solve([outer, neighbor]).verdict is :unique(_)
  expect solve([inner, outer, neighbor]).verdict is :conflicting
}

test "there's no position if one way out of a conflict leaves a whole line" {
  near = bearing_from(origin, 0.0, 1.0)
  far = bearing_from(point(0.0, -1000.0), 0.0, 1.0)
  beside = range(point(20.0, 50.0), 5.0, 0.1)
  expect solve([far, beside]).verdict is :unique(_)
  expect solve([near, far, beside]).verdict is :conflicting
}

test "there's no position if one way out of a conflict leaves any distance open" {
  post = point(23.5, -1.0)
  sound: List<Observation> = [
    bearing_to(post, 151.0, 1.0),
    angle(post, point(30.0, -8.4), -1.0, 0.6),
  ]
  expect is_underdetermined(sound)
  expect solve(sound + [bearing_to(point(32.0, 20.0), 63.0, 1.0)]).verdict is :conflicting
}

test "sound observations aren't blamed for being too few to give a position" {
  count = each(2, 3)
  var rng = random.new(count), compared = 0
  for _ in 0..200 {
    truth = heading(360.0 * rng.float()) * 50_000.0
    sound = List.filled_by(count, _ => {
      (landmark, other) = (random_point(edit rng), random_point(edit rng))
      exact(if rng.chance(0.3) { :bearing_to(landmark) } else { :angle(landmark, other) }, truth)
    })

    if not is_underdetermined(sound) { continue }
    compared += 1
    stray = random_scene(edit rng, 1).observations
    expect solve(sound + stray).verdict.fixes().all(fix => fix.left_out is none)
  }

  expect compared >= 50
}

test "a rejected range doesn't make a position of a fit at infinity" {
  northward = angle(point(0.0, 100.0), point(0.0, 150.0), 0.0, 0.1)
  eastward = angle(point(80.0, 0.0), point(140.0, 0.0), 0.0, 0.1)
  report = solve([northward, northward, eastward, eastward, range(point(50.0, 50.0), 5.0, 0.1)])
  expect report.rejected == [4] and are_at(positions(report), [origin])
}

test "a rejected range doesn't rule out a far crossing" {
  northward = angle(point(0.0, 100.0), point(0.0, 150.0), 0.02, 0.1)
  eastward = angle(point(80.0, 0.0), point(140.0, 0.0), each(-0.02, 0.02), 0.1)
  report = solve([northward, northward, eastward, eastward, range(point(50.0, 50.0), 5.0, 0.1)])
  expect report.rejected == [4]
  expect positions(report).sorted_by(place => place.length()) is [near, far]
    and near.length() <= 0.2
    and far.length() > 50_000.0
}

fn row_of_ranges(count: Size, position: Point) -> List<Observation> {
  List.filled_by(count, index => exact(:range(point(10.0 * F64(index), 0.0)), position))
}

// With more than eight observations, some culprits are dropped without a new search.
test "mirror images survive any rejection, however wild the blunder or close the images" {
  (north, south) =
    each((point(13.0, 9.0), point(13.0, -9.0)), (point(13.0, 0.3), point(13.0, -0.3)))
  var observations = row_of_ranges(12, north)
  culprit = each(0..12)
  observations[culprit].value *= each(0.0, 0.5, 2.0, 1000.0)
  report = solve(observations)
  expect report.rejected == [culprit] and are_at(positions(report), [north, south], 1e-4)
}
