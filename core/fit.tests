import ./observation { Instrument }
import ./plane { distance }
import ./scenes { at, exact, fit_near, observed, one_of_each_kind, origin, true_value }

test "exact observations lead back to where they were made" {
  truth = at(3.0, 4.0)
  fit = fit_near(one_of_each_kind().map(quantity => exact(quantity, truth)), at(-2.0, 9.0))
  expect distance(fit.position, truth) < 1e-7 and fit.chi_square < 1e-12
}

test "an observation with half the error has four times the weight" {
  observations = [
    observed(:bearing_from(origin), 90.0),
    observed(:range(origin), 10.0, 1.0),
    observed(:range(origin), 15.0, 2.0),
  ]

  fit = fit_near(observations, at(7.0, 3.0))
  expect distance(fit.position, at(11.0, 0.0)) < 1e-6 and fit.chi_square.is_near(5.0, 1e-9)
}

test "a fit follows a precise circle a long way around to a rough bearing" {
  observations = [observed(:range(origin), 100.0, 1e-6), observed(:bearing_from(origin), 0.0, 10.0)]
  expect distance(fit_near(observations, at(60.0, -80.0)).position, at(0.0, 100.0)) < 1e-4
}

test "circles that just miss are fitted in the gap" {
  observations = [observed(:range(origin), 4.9), observed(:range(at(10.0, 0.0)), 4.9)]
  expect distance(fit_near(observations, at(4.0, 2.0)).position, at(5.0, 0.0)) < 1e-5
}

expect refine([observed(:bearing_to(origin), 0.0)], origin) is none

test "an offset is fitted along with the position" {
  (truth, compass) = (at(3.0, 4.0), Instrument { id: 1, offset_sigma: none })
  readings = [at(0.0, 30.0), at(25.0, 14.0), at(-12.0, -7.0)].map(landmark => {
    observed(:bearing_to(landmark), true_value(:bearing_to(landmark), truth) + 40.0)
      .made_with(compass)
  })

  fit = fit_near(readings, at(-2.0, 9.0))
  expect distance(fit.position, truth) < 1e-7 and fit.chi_square < 1e-12
}

// The second tape is as good as one with a sigma of 5.
test "an offset with a sigma adds to chi-square" {
  observations = [
    observed(:bearing_from(origin), 90.0),
    observed(:range(origin), 10.0, 5.0),
    observed(:range(origin), 20.0, 3.0).made_with(Instrument { id: 1, offset_sigma: 4.0 }),
  ]

  fit = fit_near(observations, at(7.0, 3.0))
  expect distance(fit.position, at(15.0, 0.0)) < 1e-6 and fit.chi_square.is_near(2.0, 1e-9)
  expect chi_square_at(observations, fit.position) == fit.chi_square
}
