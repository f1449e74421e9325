// Finds every place that fits a set of observations about as well as the best one does.

import ./fit { Fit, refine_in }
import ./instruments { without_idle }
import ./layout { scene_span }
import ./observation { Observation }
import ./panel { usual_panel_size }
import ./places { distinct_places }
import ./plane { Point }
import ./starts { first_starts, mirror_starts }

// Returns the distinct fits whose chi-square is within `margin` of the least, best first.
pub fn best_fits(
  observations: [Observation],
  margin: F64,
  panel_size: Size = usual_panel_size,
) -> List<Fit> {
  claim result.all(fit => fit.is_scored_by(observations))
  claim are_within(result, margin)

  best_fits_from(observations, first_starts(observations, panel_size), margin)
}

// Like `best_fits`, but among the fits that are downhill from `starts`, and any mirror image of the
// best.
pub fn best_fits_from(observations: [Observation], starts: [Point], margin: F64) -> List<Fit> {
  claim result.all(fit => fit.is_scored_by(observations))
  claim are_within(result, margin)

  span = scene_span(observations)
  downhill = starts.filter_map(start => refine_in(observations, span, start))
  best = downhill.min_by(fit => fit.chi_square) else return []
  images = mirror_starts(without_idle(observations), best.position)
    .filter_map(start => refine_in(observations, span, start))

  fits = (downhill + images).sorted_by(fit => fit.chi_square)
  prove fits.all(fit => fit.is_scored_by(observations))

  plausible = fits.filter(fit => fit.chi_square <= fits[0].chi_square + margin)
  prove plausible.all(fit => fit.is_scored_by(observations))

  distinct = distinct_places(observations, plausible)

  prove every one in distinct {
    every other in distinct { one.chi_square <= other.chi_square + margin }
  } by {
    adding_keeps_order(fits[0].chi_square, other.chi_square, margin)
  }

  distinct
}

proof fn adding_keeps_order(least: F64, other: F64, margin: F64) {
  require least <= other <= least + margin

  claim least + margin <= other + margin
}

spec fn are_within(fits: [Fit], margin: F64) -> Bool {
  fits.all(one => fits.all(other => one.chi_square <= other.chi_square + margin))
}
