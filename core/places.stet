// Tells which fits are different places, since many starts lead to the same one.

import ./fit { Fit }
import ./instruments { has_active_instrument }
import ./layout { scene_span }
import ./observation { Observation }

// Returns the best fit at each place.
pub fn distinct_places(observations: [Observation], best_first: [Fit]) -> List<Fit> {
  claim result.all(kept => best_first.any(fit => identical(fit, kept)))

  var distinct = List<Fit>()
  for fit in best_first {
    if not distinct.any(better => is_same_place(observations, better, fit)) { distinct.push(fit) }
  }

  distinct
}

// Two fits are different places if there's a ridge between them. The ridge can be very low, so that
// mirror images stay apart even when their ellipses overlap.
fn is_same_place(observations: [Observation], better: Fit, worse: Fit) -> Bool {
  gap = better.position - worse.position
  gap_in_sigmas = gap.length() * max(better.shallow.stiffness, worse.shallow.stiffness).sqrt()

  // Far from the origin, rounding stops fits a little short of the place that they're heading for.
  rounding_in_sigmas = 4.0 * F64.epsilon() * worse.position.length() * worse.steep.stiffness.sqrt()
  if gap_in_sigmas <= 1e-3 + min(rounding_in_sigmas, 1.0) {
    return not are_separate_flats(observations, better, worse)
  }

  // However far off the better fit is, the ridge may be only a few sigmas from the worse one.
  nearest = min(0.05, 1.0 / gap_in_sigmas)
  least_ridge = 1e-9 * (1.0 + worse.chi_square)
  [0.5, 0.25, 0.75, 0.05, nearest].all(
    share => worse.rise_at(observations, gap * share) <= least_ridge
  )
}

// Where curves only touch, a fit is flat, so any gap along it is no sigmas at all. With offsets,
// curves can touch in several places.
fn are_separate_flats(observations: [Observation], better: Fit, worse: Fit) -> Bool {
  gap = better.position - worse.position
  if gap.length() * max(better.steep.stiffness, worse.steep.stiffness).sqrt() <= 1.0 {
    return false
  }

  // Right on a sighted landmark, the ridges are nothing but rounding.
  has_active_instrument(observations)
    and gap.length() > 1e-6 * scene_span(observations)
    and worse.rise_at(observations, gap * 0.5) > 1e-3
}
