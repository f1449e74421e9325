import random
import ./observation { Instrument }
import ./plane { distance }
import ./scenes { are_at, at, exact, instrument_scene, observed, one_of_each_kind, origin }

fn places(observations: [Observation]) -> List<Point> {
  best_fits(observations, 10.0).map(fit => fit.position)
}

fn ranges_along_the_x_axis(xs: [F64], position: Point) -> List<Observation> {
  xs.map(x => exact(:range(at(x, 0.0)), position))
}

test "many starts that lead to one place give it once" {
  truth = at(3.0, 4.0)
  expect are_at(places(one_of_each_kind().map(quantity => exact(quantity, truth))), [truth])
}

test "landmarks in a row give mirror images, however close those are" {
  y = each(0.1, 4.0, 500.0)
  found = places(ranges_along_the_x_axis([0.0, 10.0, 25.0], at(3.0, y)))
  expect are_at(found, [at(3.0, y), at(3.0, -y)], 1e-5)
}

test "the saddle between mirror images isn't a place" {
  // The first two circles touch on the axis, and the third pulls the fit off it.
  found = places([
    observed(:range(origin), 4.0),
    observed(:range(at(8.0, 0.0)), 4.0),
    observed(:range(at(5.0, 0.0)), 1.2),
  ])

  expect found.size == 2 and found.all(point => point.y.abs() > 0.1)
}

test "one observation among many repeats is still crossed with them" {
  var xs = List.filled(100, 0.0)
  xs[each(0, 57, 99)] = 10.0
  expect are_at(places(ranges_along_the_x_axis(xs, at(3.0, 4.0))), [at(3.0, 4.0), at(3.0, -4.0)])
}

test "a ray that starts just outside a circle is fitted at its landmark" {
  landmark = at(10.1, 0.0)
  found = places([observed(:range(origin), 10.0), observed(:bearing_from(landmark), 80.0)])
  expect are_at(found, [landmark])
}

test "an arc that ends just outside a circle is fitted at that landmark" {
  (near, far) = (at(10.1, 0.0), at(30.0, 0.0))
  arc = each(observed(:angle(near, far), 150.0), observed(:angle(far, near), 150.0))
  expect are_at(places([observed(:range(origin), 10.0), arc]), [near], 1e-4)
}

test "a saddle in a narrow, curved valley isn't a place" {
  found =
    places([observed(:range(at(20.0, 0.0)), 20.09, 0.48), observed(:range(origin), 40.02, 0.01)])
  expect found.size == 2 and found.all(point => point.y.abs() > 2.0)
}

test "rounding at a map grid's coordinates doesn't split a place in two" {
  corner = at(500_000.0, 5_000_000.0)
  found = places([
    observed(:range(corner + at(0.0, 40.0)), 19.8913381, 0.1395176),
    observed(:angle(corner + at(40.0, 40.0), corner + at(20.0, 40.0)), 341.5620267, 0.0166413),
    observed(:range(corner + at(0.0, 40.0)), 20.0476053, 0.0726133),
  ])

  expect are_at(found, [corner + at(0.0, 20.0), corner + at(20.0, 40.0)], 0.1)
}

test "with instruments, the search finds every fit that a dense grid of starts does" {
  var rng = random.new(each(1, 2)), found_several = 0
  grid = List.filled_by(225, index => at(F64(index % 15) - 7.1, F64(index / 15) - 7.2) * 20.0)
  for _ in 0..30 {
    scene = instrument_scene(edit rng, rng.below(2))
    found = best_fits(scene.observations, 13.8).map(fit => fit.position)
    wanted = best_fits_from(scene.observations, grid + [scene.truth], 13.7)
      .filter(fit => fit.position.length() < 1e5)
    expect wanted.all(fit => found.any(place => distance(place, fit.position) < 0.01))
    if wanted.size > 1 { found_several += 1 }
  }

  expect found_several >= 5
}

test "a narrow fit on a sighted landmark is found" {
  (sextant, landmark) = (Instrument { id: 1, offset_sigma: 20.0 }, at(63.772, -22.152))
  found = places([
    observed(:angle(at(-22.136, 5.618), at(74.153, -7.163)), 53.254, 0.137).made_with(sextant),
    observed(:angle(at(-95.739, -75.542), landmark), 104.268, 0.226).made_with(sextant),
  ])

  expect are_at(found, [at(31.227, -96.499), landmark], 0.01)
}

// The receiver's readings differ by more than its baseline, so they only nearly fit along a ray.
test "two fits that are flat along their valleys are still two places" {
  (receiver, compass) =
    (Instrument { id: 1, offset_sigma: none }, Instrument { id: 2, offset_sigma: none })
  found = places([
    observed(:range(at(-84.087, -50.935)), 150.804, 0.027).made_with(receiver),
    observed(:range(at(-32.031, -3.166)), 78.336, 0.801).made_with(receiver),
    observed(:bearing_to(at(92.423, 54.427)), 151.391, 0.221).made_with(compass),
    observed(:bearing_to(at(14.131, -44.617)), 221.767, 0.46).made_with(compass),
  ])

  expect are_at(found, [at(-28.667, -0.078), at(60.002, 81.289)], 0.01)
}

test "rounding doesn't split a fit that an offset puts on a landmark" {
  (truth, post, compass) =
    (at(40.0, 20.0), at(20.0, 40.0), Instrument { id: 1, offset_sigma: none })
  var observations =
    [at(40.0, 0.0), post].map(landmark => exact(:bearing_to(landmark), truth).made_with(compass))
  for edit reading in observations { reading.value += 11.0 }
  expect are_at(places([exact(:range(origin), truth)] + observations), [truth, post])
}
