// How well a fit pins down its instruments' offsets.

import ./ellipse { Ellipse }
import ./fit { Fit, chi_square_at }
import ./observation { Observation }
import ./offset { Offsets }
import ./plane { Point, heading }
import ./valley { arms }

// Returns the standard deviation of each of a fit's offsets, by its instrument's id, allowing for
// the doubt in the position. `ellipse` is the fit's own, and was drawn at `region_radius`.
pub fn offset_sigmas(
  observations: [Observation],
  fit: Fit,
  ellipse: Ellipse,
  region_radius: F64,
) -> Map<Int, F64> {
  offsets = Offsets.at(observations, fit.position)
  if offsets.by_id.is_empty() { return Map() }

  floor = arms(observations, fit, region_radius).flat_map(arm => arm.places())
  valley_drifts = offsets.drifts(observations, floor)
  ellipse_drifts = offsets.drifts(observations, plausible_places(observations, fit, ellipse))
  Map.of_pairs(offsets.by_id.map((id, offset) => {
    // On its own landmark, a lone sighting could read anything.
    slope = offset.gradient()
    if not slope.is_finite() { return (id, 180.0) }

    across = slope.dot(fit.steep.direction) / fit.steep.stiffness.sqrt()
    along = if ellipse.semi_major < region_radius / fit.shallow.stiffness.sqrt() {
      // The ellipse was cut short, as where curves only touch, so the slope can't be trusted.
      valley_drifts[id] / region_radius
    } else {
      slope.dot(fit.shallow.direction) / fit.shallow.stiffness.sqrt()
    }

    // An offset may change far faster elsewhere than at the fit, and three sigmas have to cover
    // that.
    least = max(valley_drifts[id], ellipse_drifts[id]) / 3.0
    sigma = max((1.0 / offset.weight.sqrt()).hypot(across).hypot(along), least)
    (id, min(sigma, offset.instrument.offset_sigma else sigma))
  }))
}

// Returns places all over an ellipse, except those that the observations rule out by five sigmas,
// such as any that are behind a sighted landmark.
fn plausible_places(observations: [Observation], fit: Fit, ellipse: Ellipse) -> List<Point> {
  major = heading(ellipse.bearing) * ellipse.semi_major
  minor = heading(ellipse.bearing + 90.0) * ellipse.semi_minor
  List
    .filled_by(12, hour => heading(30.0 * F64(hour)))
    .flat_map(
      way => [0.5, 1.0].map(share => ellipse.center + (major * way.y + minor * way.x) * share)
    )
    .filter(place => chi_square_at(observations, place) <= fit.chi_square + 25.0)
}
