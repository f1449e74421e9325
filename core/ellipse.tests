import ./fit { chi_square_at }
import ./scenes { at, fit_near, observed, origin }

fn standard_ellipse(observations: [Observation], start: Point) -> Ellipse {
  error_ellipse(observations, fit_near(observations, start), 1.0)
    else panic("the ellipse is endless")
}

test "a range and a bearing to one landmark give the textbook ellipse" {
  observations = [observed(:range(origin), 100.0, 0.5), observed(:bearing_from(origin), 210.0, 0.1)]
  ellipse = standard_ellipse(observations, at(-50.0, -80.0))
  expect ellipse.semi_major.is_near(0.5, 1e-6)

  // This is 0.1 degrees of a circle of radius 100.
  expect ellipse.semi_minor.is_near(0.17453, 1e-5)
  expect ellipse.bearing.is_near(30.0, 1e-6)
}

test "two ranges that cross at 60 degrees give the textbook ellipse" {
  observations = [observed(:range(origin), 100.0), observed(:range(at(100.0, 0.0)), 100.0)]
  ellipse = standard_ellipse(observations, at(50.0, 80.0))
  expect ellipse.semi_major.is_near(0.14142, 1e-5)  // This is sigma / (√2 sin 30°).
  expect ellipse.semi_minor.is_near(0.08165, 1e-5)  // This is sigma / (√2 cos 30°).
  expect ellipse.bearing.is_near(90.0, 1e-6)
}

test "where circles touch, the ellipse ends where chi-square has risen by 1" {
  observations = [observed(:range(origin), 30.0), observed(:range(at(100.0, 0.0)), 70.0)]
  ellipse = standard_ellipse(observations, at(30.0, 0.0))
  expect chi_square_at(observations, at(29.97, ellipse.semi_major)).is_near(1.0, 0.02)
}

test "the ellipse of a tape and a compass holds the arc that they allow" {
  observations = [observed(:range(origin), 100.0, 0.001), observed(:bearing_from(origin), 0.0, 2.0)]
  ellipse = standard_ellipse(observations, at(0.0, 100.0))
  expect ellipse.contains(heading(1.5) * 100.0) and not ellipse.contains(heading(2.1) * 100.0)
}

test "the ellipse of a compass and a rough range holds the wedge that they allow" {
  observations = [observed(:range(origin), 100.0, 60.0), observed(:bearing_from(origin), 0.0, 1.0)]
  corner = heading(0.65) * 136.0
  expect chi_square_at(observations, corner) < 1.0
  expect standard_ellipse(observations, at(0.0, 100.0)).contains(corner)
}

test "an ellipse contains what's just inside its axes, and not what's just outside" {
  ellipse = Ellipse { center: at(7.0, -2.0), semi_major: 5.0, semi_minor: 2.0, bearing: 30.0 }
  edge = each(heading(30.0) * 5.0, heading(120.0) * 2.0) * each(-1.0, 1.0)
  expect ellipse.contains(ellipse.center + edge * 0.999)
  expect not ellipse.contains(ellipse.center + edge * 1.001)
}
