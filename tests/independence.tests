// Tries the line between too few independent observations and just enough.

import random
import ../core/plane { heading }
import ../core/scenes { exact, one_of_each_kind, origin, random_point, true_chi_square }
import ../locate {
  Observation, Options, Point, angle, bearing_from, bearing_to, point, range, solve,
}
import ./reports { is_found_at, is_underdetermined }

test "one quantity is underdetermined, however often it's measured" {
  quantity = each(one_of_each_kind())
  count = each(0, 1, 2, 20)
  report =
    solve(List.filled_by(count, index => Observation { quantity, value: F64(index), sigma: 0.1 }))
  expect report.verdict is :underdetermined and report.used.size == count
}

test "sightings along one line are underdetermined, even if their errors make them cross" {
  far = bearing_to(point(0.0, 200.0), each(-0.8, 0.0, 0.5), 1.0)
  other = bearing_to(point(0.0, 100.0), each(0.0, 180.0) + each(-0.9, 0.0, 1.0), 1.0)
  expect is_underdetermined([far, other])
}

test "parallel sightings are underdetermined" {
  beside = bearing_from(point(10.0, 0.0), each(29.5, 30.0, 30.5), 1.0)
  expect is_underdetermined([bearing_from(origin, 30.0, 1.0), beside])
}

test "angles from the circle through their three landmarks are underdetermined" {
  (west, north, east) = (point(-10.0, 0.0), point(0.0, 10.0), point(10.0, 0.0))
  left = angle(west, north, each(44.9, 45.0, 45.1), 0.1)
  right = angle(north, east, each(44.9, 45.0, 45.1), 0.1)
  expect is_underdetermined([left, right])
}

test "ranges to landmarks that their errors can't tell apart are underdetermined" {
  base = each(origin, point(500_000.0, 5_000_000.0))
  beside = base + point(each(1e-9, 0.01), 0.0)
  expect is_underdetermined([range(base, 50.0, 0.05), range(beside, each(49.9, 50.0, 50.2), 0.05)])
}

// With the smaller error the landmarks can be told apart, but equal readings favor no direction.
test "equal ranges to the corners of a small triangle are underdetermined" {
  sigma = each(3.0, 0.35)
  corners = [origin, point(1.0, 0.0), point(0.0, 1.0)]
  expect is_underdetermined(corners.map(corner => range(corner, 50.0, sigma)))
}

test "ranges to landmarks that are close together can still conflict" {
  report = solve([range(origin, 50.0, 0.05), range(point(0.01, 0.0), 51.0, 0.05)])
  expect report.verdict is :conflicting
}

// The limit is √2 times the radius of the 95% region, whatever ellipse is asked for.
test "two ranges need landmarks that are a few sigmas apart, from any direction" {
  (options, limit) = (Options { confidence: each(0.3935, 0.95, 0.99) }, 3.462)
  truth = heading(each(0.0, 45.0, 80.0, 200.0)) * 50.0
  first = exact(:range(origin), truth)
  too_close = exact(:range(point(0.099 * limit, 0.0)), truth)
  far_enough = exact(:range(point(0.101 * limit, 0.0)), truth)
  expect is_underdetermined([first, too_close], options)
  expect is_found_at([first, far_enough], truth, options)
}

test "many readings tell landmarks apart that one pair can't" {
  truth = heading(each(0.0, 89.0)) * 50.0
  observations = List.filled_by(200, index => exact(:range(point(F64(index % 2), 0.0)), truth, 1.0))
  expect is_underdetermined(observations[..2]) and is_found_at(observations, truth)
}

test "a bearing picks a position from the circle that close ranges leave" {
  truth = point(30.0, 40.0)
  ranges = [origin, point(0.01, 0.0)].map(landmark => exact(:range(landmark), truth))
  expect is_found_at(ranges + [exact(:bearing_to(each(origin, point(70.0, 0.0))), truth)], truth)
}

test "a short range keeps its position, however rough the other observation is" {
  truth = point(each(0.0, 0.05, 0.5), 0.0)
  rough = each(
    exact(:range(point(0.0, 5.0)), truth, 3.0),
    exact(:range(point(0.0, 100.0)), truth, 3.0),
    bearing_to(point(truth.x, 100.0), 0.0, 2.0),
  )

  expect is_found_at([exact(:range(origin), truth), rough], truth)
}

test "a range adds nothing to an angle if its error hides the gap between their circles" {
  truth = point(0.0, -50.0)
  arc = exact(:angle(point(-30.0, 40.0), point(30.0, 40.0)), truth, 0.01)
  off_center = point(1.0, each(0.0, 1.0))
  expect is_underdetermined([arc, exact(:range(off_center), truth, 3.0)])
  expect is_found_at([arc, exact(:range(off_center), truth, 0.05)], truth)
  expect is_found_at(List.filled(100, exact(:range(off_center), truth, 3.0)) + [arc], truth)
}

test "ranges to a cluster of landmarks never give a position if a whole circle fits" {
  count = each(2, 3, 5)
  var rng = random.new(count), located = 0
  for _ in 0..200 {
    truth = heading(360.0 * rng.float()) * 50.0
    scale = F64(10).pow(-1.5 - 2.5 * rng.float())
    var observations = List<Observation>()
    for _ in 0..count {
      landmark = random_point(edit rng) * scale
      observations.push(range(landmark, (truth - landmark).length() + 0.1 * rng.normal(), 0.1))
    }

    fixes = solve(observations).verdict.fixes()
    best = fixes.first() else continue
    located += 1
    expect [0.0, 30.0, 60.0, 90.0, 120.0, 150.0].any(degrees => [-1.0, 1.0].any(side => {
      least_chi_square_along(observations, heading(degrees) * side) > best.chi_square + 5.991
    }))
  }

  // Of 200 pairs, about 73 are far enough apart, give or take 7.
  expect located >= 52
}

// Tries every centimeter of a ray from the origin, between 49 and 51.
fn least_chi_square_along(observations: [Observation], direction: Point) -> F64 {
  var least = F64.infinity()
  for step in 4900..5100 {
    least = min(least, true_chi_square(observations, direction * (F64(step) / 100.0)))
  }

  least
}

test "two bearings have to cross at a few sigmas" {
  (options, limit) = (Options { confidence: each(0.3935, 0.95, 0.99) }, 3.462)
  first = exact(:bearing_to(point(0.0, 100.0)), origin, 1.0)
  too_narrow = exact(:bearing_to(heading(0.99 * limit) * -70.0), origin, 1.0)
  wide_enough = exact(:bearing_to(heading(1.01 * limit) * -70.0), origin, 1.0)
  expect is_underdetermined([first, too_narrow], options)
  expect is_found_at([first, wide_enough], origin, options)
}

test "a measurement that's repeated backward is underdetermined, even if it disagrees" {
  east = point(10.0, 0.0)
  expect is_underdetermined([bearing_to(east, 20.0, 0.1), bearing_from(east, 170.0, 0.1)])
  expect is_underdetermined([angle(origin, east, 20.0, 0.1), angle(east, origin, 300.0, 0.1)])
}

test "angles that share only one landmark aren't repeats, whichever end it's at" {
  (common, west, east) = (point(0.0, 20.0), point(-10.0, 0.0), point(15.0, 15.0))
  left = each(exact(:angle(common, west), origin), exact(:angle(west, common), origin))
  right = each(exact(:angle(common, east), origin), exact(:angle(east, common), origin))
  expect is_found_at([left, right], origin)
}

test "angles whose circles only touch give a position, if their sizes can be told apart" {
  inner = exact(:angle(point(-10.0, 10.0), point(10.0, 10.0)), origin, 1.0)
  similar = exact(:angle(point(-10.5, 10.5), point(10.5, 10.5)), origin, 1.0)
  larger = exact(:angle(point(-12.0, 12.0), point(12.0, 12.0)), origin, 1.0)
  expect is_underdetermined([inner, similar]) and is_found_at([inner, larger], origin)
}

test "a position far outside the scene is returned if its distance is known" {
  truth = point(3000.0, 4000.0)
  sightings = [origin, point(10.0, 0.0)].map(landmark => exact(:bearing_to(landmark), truth, 0.02))
  expect is_found_at(sightings, truth)
}

test "an angle that's too distant to change at all leaves a range underdetermined" {
  remote = range(point(1e30, -1e30), 2.0, 1e18)
  expect is_underdetermined([angle(point(1.0, 1.0), origin, 2.0, 2.0), remote])
}
