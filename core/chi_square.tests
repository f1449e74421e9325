test "tail probabilities match the printed tables" {
  (freedom, chi_square, probability) = each(
    (1, 3.841, 0.05),
    (1, 10.828, 0.001),
    (2, 9.210, 0.01),
    (3, 7.815, 0.05),
    (10, 3.940, 0.95),
    (25, 52.620, 0.001),
    (1000, 1074.679, 0.05),
  )

  expect tail_probability(chi_square, freedom).is_near(probability, probability / 1000.0)
}

test "a perfect fit is certain to be matched, and a wild one never is" {
  freedom = each(1, 2, 5, 10_000)
  expect tail_probability(each(0.0, 5e-324), freedom) == 1.0
  expect tail_probability(1e120, freedom) == 0.0
}

expect rise_at_confidence(0.95).is_near(5.991, 0.001)
