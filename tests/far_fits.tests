// Tries small angles, which fit from far enough away as well as wherever their landmarks line up.

import random
import ../core/plane { heading }
import ../core/scenes { are_at, exact, origin, random_point }
import ../locate { angle, bearing_from, point, solve }
import ./reports { is_only_at, is_underdetermined }

test "two transits give their position if one of them is a rounding error from 0" {
  northward = angle(point(0.0, 100.0), point(0.0, 150.0), 1e-14, 0.1)
  eastward = angle(point(80.0, 0.0), point(140.0, 0.0), 0.0, 0.1)
  expect is_only_at([northward, eastward], origin)
}

test "an exact transit gives its position with any sighting that crosses it" {
  is_second_transit = each(false, true)
  var rng = random.new(1)
  for _ in 0..300 {
    (truth, course) = (random_point(edit rng), 360.0 * rng.float())
    (ahead, aside) = (heading(course), heading(course + 30.0 + 120.0 * rng.float()))
    transit = exact(:angle(truth + ahead * 100.0, truth + ahead * 150.0), truth)
    (near, far) = (truth + aside * 80.0, truth + aside * 140.0)
    other = exact(if is_second_transit { :angle(near, far) } else { :bearing_to(near) }, truth)
    expect is_only_at([transit, other], truth)
  }
}

test "a precise bearing gives no position if an angle leaves any distance along it open" {
  hardly_apart = angle(point(60.0, -100.0), point(50.0, -100.0), 0.19, 0.5)
  expect is_underdetermined([bearing_from(origin, 0.0, 0.01), hardly_apart])
}

// From endlessly far along the bearing, the angle would read 0. The limit is 2.448 sigmas.
test "a distant position on a bearing is given just if its angle can be told from none" {
  (sigmas_from_none, is_known) = each((2.4, false), (2.5, true))
  var rng = random.new(1)
  for _ in 0..100 {
    (station, ahead) = (random_point(edit rng), heading(360.0 * rng.float()))
    truth = station + ahead * 10_000.0
    bearing = exact(:bearing_from(station), truth, F64(10).pow(-3.0 * rng.float()))

    // These are behind the station, so that their arc only crosses its ray once.
    left = station - ahead * 150.0 + random_point(edit rng)
    var gap = exact(:angle(left, left + ahead.perpendicular() * 10.0), truth)
    gap.sigma = gap.value / sigmas_from_none

    expect if is_known {
      is_only_at([bearing, gap], truth)
    } else {
      is_underdetermined([bearing, gap])
    }
  }
}

test "two small angles from far away aren't taken for a unique position close by" {
  truth = point(9000.0, 12_000.0)
  northward = exact(:angle(point(0.0, 100.0), point(0.0, 150.0)), truth)
  eastward = exact(:angle(point(80.0, 0.0), point(140.0, 0.0)), truth)
  expect solve([northward, eastward]).verdict is :ambiguous(fixes)
    and fixes.any(fix => are_at([fix.position], [truth], 1e-3))
}

test "exact sightings from any distance give the true position, or none at all" {
  count = each(2, 3)
  var rng = random.new(count), located = 0
  for _ in 0..300 {
    truth = heading(360.0 * rng.float()) * F64(10).pow(3.0 + 2.0 * rng.float())
    sightings = List.filled_by(count, _ => {
      (landmark, other) = (random_point(edit rng), random_point(edit rng))
      exact(if rng.chance(0.3) { :bearing_to(landmark) } else { :angle(landmark, other) }, truth)
    })

    verdict = solve(sightings).verdict
    if verdict is :underdetermined { continue }
    located += 1
    expect verdict.fixes().any(fix => are_at([fix.position], [truth], truth.length() / 1000.0))
  }

  expect located >= 150
}
