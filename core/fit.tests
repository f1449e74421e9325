import ./plane { distance }
import ./scenes { at, exact, observed, one_of_each_kind }

const origin = Point { x: 0.0, y: 0.0 }

fn refined(observations: [Observation], start: Point) -> Fit {
  refine(observations, start) else panic("the start is on a landmark")
}

test "exact observations lead back to where they were made" {
  truth = at(3.0, 4.0)
  fit = refined(one_of_each_kind().map(quantity => exact(quantity, truth)), at(-2.0, 9.0))
  expect distance(fit.position, truth) < 1e-7 and fit.chi_square < 1e-12
}

test "an observation with half the error has four times the weight" {
  observations = [
    observed(:bearing_from(origin), 90.0),
    observed(:range(origin), 10.0, 1.0),
    observed(:range(origin), 15.0, 2.0),
  ]

  fit = refined(observations, at(7.0, 3.0))
  expect distance(fit.position, at(11.0, 0.0)) < 1e-6 and fit.chi_square.is_near(5.0, 1e-9)
}

test "a fit follows a precise circle a long way around to a rough bearing" {
  observations = [observed(:range(origin), 100.0, 1e-6), observed(:bearing_from(origin), 0.0, 10.0)]
  expect distance(refined(observations, at(60.0, -80.0)).position, at(0.0, 100.0)) < 1e-4
}

test "circles that just miss are fitted in the gap" {
  observations = [observed(:range(origin), 4.9), observed(:range(at(10.0, 0.0)), 4.9)]
  expect distance(refined(observations, at(4.0, 2.0)).position, at(5.0, 0.0)) < 1e-5
}

expect refine([observed(:bearing_to(origin), 0.0)], origin) is none
