// The chi-square distribution, which says how large a misfit honest errors can explain.

// Returns the chance that normal errors alone would give a chi-square at least this large.
pub fn tail_probability(chi_square: F64, degrees_of_freedom: Size) -> F64 {
  if chi_square <= 0.0 { return 1.0 }

  // Each two degrees of freedom add a term. It's worked out in logarithms, since its parts
  // overflow.
  half = chi_square / 2.0
  var total = if degrees_of_freedom % 2 == 1 { half.sqrt().erfc() } else { 0.0 }
  for freedom in degrees_of_freedom % 2..degrees_of_freedom by 2 {
    power = F64(freedom) / 2.0
    total += (power * (chi_square.ln() - F64(2).ln()) - half - (power + 1.0).ln_gamma()).exp()
  }

  total
}

// Returns how far chi-square rises from its least value at the edge of the region that holds a
// position with this probability. It's also the square of that region's radius, in sigmas.
pub fn rise_at_confidence(probability: F64) -> F64 { -2.0 * (-probability).log1p() }
