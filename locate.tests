import ./core/scenes { are_at, exact, one_of_each_kind, origin }
import ./tests/reports { is_only_at, positions }

test "two ranges give both mirror images" {
  report = solve([range(origin, 5.0, 0.1), range(point(6.0, 0.0), 5.0, 0.1)])
  expect report.verdict is :ambiguous(_)
  expect are_at(positions(report), [point(3.0, 4.0), point(3.0, -4.0)])
  expect report.used == [0, 1] and report.rejected.is_empty()
}

test "a third range only settles which image it is if it can tell them apart" {
  truth = point(3.0, 4.0)
  (off_the_line, count) = each((0.0, 2), (0.2, 2), (5.0, 1))
  landmarks = [origin, point(6.0, 0.0), point(12.0, off_the_line)]
  found = positions(solve(landmarks.map(landmark => exact(:range(landmark), truth))))
  expect found.size == count and found.any(position => are_at([position], [truth]))

  // Exact mirror images tie, so either may come first.
  if off_the_line > 0.0 { expect are_at(found[..1], [truth]) }
}

test "two bearings give one position, whichever end they're taken from" {
  east = point(10.0, 0.0)
  expect is_only_at(
    [bearing_from(origin, 45.0, 1.0), bearing_to(east, 135.0, 1.0)],
    point(5.0, 5.0),
  )
}

test "two angles among three landmarks give one position" {
  (west, north, east) = (point(-10.0, 0.0), point(0.0, 20.0), point(15.0, 15.0))
  expect is_only_at([angle(west, north, 90.0, 0.1), angle(north, east, 45.0, 0.1)], origin)
}

test "two pairs of landmarks that line up give one position, and a far one if they nearly do" {
  northward = angle(point(0.0, 100.0), point(0.0, 150.0), each(-0.02, 0.0, 0.02), 0.1)
  eastward = angle(point(80.0, 0.0), point(140.0, 0.0), each(-0.02, 0.0, 0.02), 0.1)
  if northward.value == 0.0 and eastward.value == 0.0 {
    expect is_only_at([northward, eastward], origin)
  } else {
    expect positions(solve([northward, eastward])).sorted_by(place => place.length()) is [near, far]
      and near.length() <= 0.2
      and far.length() > 50_000.0
  }
}

test "circles that touch, or miss by less than their errors, give one position" {
  radius = each(5.0, 4.9)
  touching = [range(origin, radius, 0.1), range(point(6.0, 8.0), radius, 0.1)]
  expect is_only_at(touching, point(3.0, 4.0), 1e-3)
}

test "a position can be on a landmark" {
  other = exact(each(one_of_each_kind() + [Quantity.bearing_to(origin)]), origin)
  expect is_only_at([range(origin, 0.0, 0.1), other], origin)
}

test "an ellipse grows with the confidence that's asked for" {
  square = [range(point(100.0, 0.0), 100.0, 0.1), range(point(0.0, 100.0), 100.0, 0.05)]
  (confidence, sigmas) = each((0.3935, 1.0), (0.95, 2.448), (0.99, 3.035))
  ellipse = solve(square, Options { confidence }).verdict.fixes()[0].ellipse
  expect ellipse.semi_major.is_near(0.1 * sigmas, 1e-4)
  expect ellipse.semi_minor.is_near(0.05 * sigmas, 1e-4)
}

expect Options {} == Options { confidence: 0.95, false_alarm_rate: 0.001 }

test "each observation has a residual, in its own unit and in sigmas" {
  report =
    solve([range(origin, 10.0, 1.0), bearing_from(origin, 90.0, 1.0), range(origin, 15.0, 2.0)])
  :unique(fix) = report.verdict else panic("expected one position")
  expect fix.residuals.map(residual => residual.amount.round_to(4)) == [-1.0, 0.0, 4.0]
  expect fix.residuals.map(residual => residual.sigmas.round_to(4)) == [-1.0, 0.0, 2.0]
}

fn sightings_after(turns: [F64; 3]) -> List<Observation> {
  [
    bearing_to(point(0.0, 50.0), 359.5 + 360.0 * turns[0], 1.0),
    bearing_from(point(40.0, 0.0), 270.25 + 360.0 * turns[1], 1.0),
    angle(point(-30.0, 30.0), point(30.0, 30.0), 90.5 + 360.0 * turns[2], 1.0),
  ]
}

test "whole turns change nothing in the report" (first: i32, second: i32, third: i32) {
  plain = solve(sightings_after([0.0, 0.0, 0.0]))
  expect plain.verdict is :unique(_)
  expect solve(sightings_after([F64(first), F64(second), F64(third)])) == plain
}

test "an ellipse doesn't collapse on a landmark that two angles share" {
  corner = point(40.0, 0.0)
  report = solve([
    angle(point(40.0, 40.0), corner, 76.1106538, 5.0),
    angle(point(0.0, 40.0), corner, 108.75853, 5.0),
    angle(point(0.0, 40.0), point(20.0, 40.0), 23.475226, 5.0),
  ])

  expect report.verdict is :unique(fix) and fix.ellipse.semi_major > 10.0
}

test "a second position near the landmarks is returned, however loosely it's held" {
  report = solve([
    angle(point(39.8, 17.2), point(20.5, 57.3), 353.5, 5.0),
    bearing_from(point(65.1, -27.4), 313.2, 5.0),
  ])

  expect report.verdict is :ambiguous(fixes)
    and fixes.any(fix => fix.ellipse.contains(point(-43.1, 87.8)))
}
