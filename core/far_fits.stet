// Fits that run off toward infinity, so that their distance isn't known.

import ./fit { Fit }
import ./layout { scene_center, scene_span }
import ./observation { Observation }

// A fit is far outside the scene if it's over this many of its spans away.
const far_in_spans = 10.0

// Whether a fit is far outside the scene and could as well be at any greater distance. From far
// enough away all landmarks line up, so small angles always have such a fit.
pub fn runs_off(observations: [Observation], fit: Fit, region_radius: F64) -> Bool {
  outward = fit.position - scene_center(observations)
  outward.length() > far_in_spans * scene_span(observations)
    and [1.0, 9.0, 1e6].all(
      factor => fit.rise_at(observations, outward * factor) <= region_radius.powi(2)
    )
}

// Whether a fit has run off so far that going farther makes no difference at all. Its position is
// then just where the search gave up, and its shape may be nothing but rounding.
pub fn is_at_infinity(observations: [Observation], fit: Fit) -> Bool {
  runs_off(observations, fit, 1e-3)
}
