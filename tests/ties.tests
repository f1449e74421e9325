// Tries conflicts that dropping either of two observations resolves equally well.

import ../core/scenes { are_at }
import ../locate { Fix, Observation, Point, bearing_to, point, range, solve }

const origin = Point { x: 0.0, y: 0.0 }

// Returns a dispute's fixes, in the order of the observations that they leave out.
fn disputed_fixes(observations: [Observation]) -> List<Fix> {
  report = solve(observations)
  expect report.verdict is :disputed(_) and report.rejected.is_empty()
  report.verdict.fixes().sorted_by(fix => fix.left_out else panic("it blames nothing"))
}

fn is_way_out(fix: Fix, left_out: Int, position: Point, chi_square: F64) -> Bool {
  fix.left_out == left_out
    and are_at([fix.position], [position], 1e-4)
    and fix.chi_square.is_near(chi_square, 1e-3)
}

test "two bearings that each put me on their landmark are both suspects" {
  (first, second) = each((180.0, 270.0), (270.0, 180.0))
  fixes = disputed_fixes([
    bearing_to(origin, first, 1.0),
    bearing_to(origin, second, 1.0),
    range(point(100.0, 0.0), 100.2, 0.3),
    range(point(0.0, 100.0), 100.2, 0.3),
  ])

  expect fixes.size == 2
  for index, remaining in [second, first] {
    expect is_way_out(fixes[index], index, origin, 0.889)
    expect (fixes[index].ellipse.bearing - remaining).to_radians().sin().abs() < 0.01
  }
}

fn tapes_with_a_repeat(first: F64) -> List<Observation> {
  [
    range(point(100.0, 0.0), first, 0.02),
    range(point(100.0, 0.0), 99.94, 0.02),
    range(point(0.0, 100.0), 100.0, 0.02),
    range(point(-100.0, 0.0), 100.0, 0.002),
  ]
}

test "two tapes that are equally far out are both suspects" {
  expect disputed_fixes(tapes_with_a_repeat(100.06)) is [first, second]
    and is_way_out(first, 0, point(0.0006, 0.0), 8.911)
    and is_way_out(second, 1, point(-0.0006, 0.0), 8.911)
}

test "a tape that's a little farther out than its repeat is rejected" {
  report = solve(tapes_with_a_repeat(100.061))
  expect report.rejected == [0]
  expect report.verdict is :unique(fix) and is_way_out(fix, 0, point(0.0006, 0.0), 8.911)
}
