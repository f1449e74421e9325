// Tries that `confidence` sizes the ellipses, and does nothing else.

import ../core/scenes { are_at }
import ../locate { Observation, Options, Point, bearing_from, point, range, solve }

const origin = Point { x: 0.0, y: 0.0 }

// Returns bearings from both ends of a baseline, each turned off it by this much.
fn narrow_crossing(degrees: F64) -> List<Observation> {
  [bearing_from(origin, 90.0 - degrees, 1.0), bearing_from(point(100.0, 0.0), 270.0 + degrees, 1.0)]
}

test "a smaller ellipse doesn't make a position of sightings along one line" {
  options = Options { confidence: each(0.3935, 0.95, 0.999) }
  expect solve(narrow_crossing(1.0), options).verdict is :underdetermined
}

test "a larger ellipse doesn't take away a narrow crossing" {
  options = Options { confidence: each(0.3935, 0.95, 0.999) }
  expect solve(narrow_crossing(2.2), options).verdict is :unique(fix)
    and are_at([fix.position], [point(50.0, 1.921)], 1e-3)
}

test "both mirror images get the ellipse that's asked for" {
  (confidence, semi_major) = each((0.3935, 0.0236), (0.95, 0.0577), (0.999, 0.0876))
  tapes = [range(origin, 5.0, 0.02), range(point(6.0, 0.0), 5.0, 0.02)]
  expect solve(tapes, Options { confidence }).verdict is :ambiguous(fixes)
    and are_at(fixes.map(fix => fix.position), [point(3.0, 4.0), point(3.0, -4.0)])
    and fixes.all(fix => fix.ellipse.semi_major.is_near(semi_major, 1e-4))
}
