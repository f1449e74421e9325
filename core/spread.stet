// A weighted mean, and the weighted sum of the squared differences from it.
pub data Spread { mean: F64, squares: F64 }

pub fn Spread.of(samples: [(F64, F64)]) -> Spread {
  total_weight = samples.sum(((_, weight)) => weight)
  mean = samples.sum(((value, weight)) => value * (weight / total_weight))
  Spread { mean, squares: samples.sum(((value, weight)) => weight * (value - mean).powi(2)) }
}
