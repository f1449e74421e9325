import ./scenes { are_at, at, exact, observed, one_of_each_kind }

const origin = Point { x: 0.0, y: 0.0 }

fn places(observations: [Observation]) -> List<Point> {
  best_fits(observations, 10.0).map(fit => fit.position)
}

fn ranges_along_the_x_axis(xs: [F64], position: Point) -> List<Observation> {
  xs.map(x => exact(:range(at(x, 0.0)), position))
}

test "many starts that lead to one place give it once" {
  truth = at(3.0, 4.0)
  expect are_at(places(one_of_each_kind().map(quantity => exact(quantity, truth))), [truth])
}

test "landmarks in a row give mirror images, however close those are" {
  y = each(0.1, 4.0, 500.0)
  found = places(ranges_along_the_x_axis([0.0, 10.0, 25.0], at(3.0, y)))
  expect are_at(found, [at(3.0, y), at(3.0, -y)], 1e-5)
}

test "the saddle between mirror images isn't a place" {
  // The first two circles touch on the axis, and the third pulls the fit off it.
  found = places([
    observed(:range(origin), 4.0),
    observed(:range(at(8.0, 0.0)), 4.0),
    observed(:range(at(5.0, 0.0)), 1.2),
  ])

  expect found.size == 2 and found.all(point => point.y.abs() > 0.1)
}

test "one observation among many repeats is still crossed with them" {
  var xs = List.filled(100, 0.0)
  xs[each(0, 57, 99)] = 10.0
  expect are_at(places(ranges_along_the_x_axis(xs, at(3.0, 4.0))), [at(3.0, 4.0), at(3.0, -4.0)])
}

test "a ray that starts just outside a circle is fitted at its landmark" {
  landmark = at(10.1, 0.0)
  found = places([observed(:range(origin), 10.0), observed(:bearing_from(landmark), 80.0)])
  expect are_at(found, [landmark])
}

test "an arc that ends just outside a circle is fitted at that landmark" {
  (near, far) = (at(10.1, 0.0), at(30.0, 0.0))
  arc = each(observed(:angle(near, far), 150.0), observed(:angle(far, near), 150.0))
  expect are_at(places([observed(:range(origin), 10.0), arc]), [near], 1e-4)
}

test "a saddle in a narrow, curved valley isn't a place" {
  found =
    places([observed(:range(at(20.0, 0.0)), 20.09, 0.48), observed(:range(origin), 40.02, 0.01)])
  expect found.size == 2 and found.all(point => point.y.abs() > 2.0)
}

test "rounding at a map grid's coordinates doesn't split a place in two" {
  corner = at(500_000.0, 5_000_000.0)
  found = places([
    observed(:range(corner + at(0.0, 40.0)), 19.8913381, 0.1395176),
    observed(:angle(corner + at(40.0, 40.0), corner + at(20.0, 40.0)), 341.5620267, 0.0166413),
    observed(:range(corner + at(0.0, 40.0)), 20.0476053, 0.0726133),
  ])

  expect are_at(found, [corner + at(0.0, 20.0), corner + at(20.0, 40.0)], 0.1)
}
