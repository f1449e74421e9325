// A fit's error ellipse, which is drawn to hold its confidence region.
//
// Here and in the other modules, a `region_radius` is that region's radius, in standard deviations.

import ./contour { Contour }
import ./fit { Fit }
import ./instruments { has_active_instrument, without_idle }
import ./layout { scene_span }
import ./observation { Observation, smallest_length }
import ./plane { Point, bearing, heading }
import ./spread { Spread }
import ./valley { Arm, arms }

// The length at which touching curves part is only an estimate, so chi-square needn't have risen
// all the way to the region's edge there. This share of that rise is enough to believe it.
const least_rise_share = 0.7

// An estimate that isn't believed grows by this factor, which is also the most that it overshoots.
const parting_growth = 1.2

// A smaller region than this, in standard deviations, would be lost in rounding if it were traced.
const least_traced_radius = 0.5

// No valley is quite its linear length. So an ellipse may be this many times as long as the valley,
// and the valley may reach this many times as far as the ellipse, before the ellipse is changed.
const longest_ellipse_per_valley = 1.2
const longest_valley_per_ellipse = 1.5

// `bearing` is that of the major axis, in degrees from 0 up to 180.
pub data Ellipse { center: Point, semi_major: F64, semi_minor: F64, bearing: F64 }

pub fn Ellipse.contains(self, point: Point) -> Bool {
  axis = heading(@bearing)
  outward = point - @center
  (axis.dot(outward) / @semi_major).hypot(axis.cross(outward) / @semi_minor) <= 1.0
}

// Returns the ellipse of the least squares covariance, with corrections that only matter where the
// observations are far from linear across it. It's none if nothing bounds it.
pub fn error_ellipse(observations: [Observation], fit: Fit, region_radius: F64) -> Ellipse? {
  claim if result is some(ellipse) { identical(ellipse.center, fit.position) }

  if has_active_instrument(observations) { return traced_ellipse(observations, fit, region_radius) }

  contours = without_idle(observations).map(observation => Contour.of(observation, fit))
  bend =
    Spread.of(contours.map(contour => (contour.blurred_curvature(region_radius), contour.weight)))
  wobble = Spread.of(contours.map(contour => (contour.tilt_sigma, contour.weight)))

  semi_major = half_length(observations, fit, bend, region_radius)
  if not semi_major.is_finite() { return none }

  // A long, thin region bows along a circle or fans out along a ray, and would leave a straight
  // ellipse of the linear width.
  linear_width = region_radius / fit.steep.stiffness.sqrt()
  bow = bend.mean * semi_major.powi(2) / 2.0
  fan = wobble.mean * semi_major
  Ellipse.along(fit, semi_major, linear_width.hypot(bow).hypot(fan))
}

// Makes the same corrections where there are offsets, by measuring the region.
fn traced_ellipse(observations: [Observation], fit: Fit, region_radius: F64) -> Ellipse? {
  claim if result is some(ellipse) { identical(ellipse.center, fit.position) }

  // For a tiny region, a larger one is measured and scaled down.
  traced_radius = max(region_radius, least_traced_radius)
  valley = arms(observations, fit, traced_radius)
  linear_width = traced_radius / fit.steep.stiffness.sqrt()
  semi_major =
    max(traced_length(valley, traced_radius / fit.shallow.stiffness.sqrt()), linear_width)
  if not semi_major.is_finite() { return none }

  var bow = 0.0, fan = 0.0
  for place in valley.flat_map(arm => arm.floor[1..]) {
    // Beyond the ellipse's end, only the share that has built up by then counts.
    outward = place.position - fit.position
    share = min(semi_major / outward.length(), 1.0)
    bow = max(bow, outward.dot(fit.steep.direction).abs() * share.powi(2))
    fan = max(fan, (1.0 / place.steep.stiffness.sqrt() - linear_width / traced_radius) * share)
  }

  scale = region_radius / traced_radius
  Ellipse.along(fit, semi_major * scale, linear_width.hypot(bow).hypot(fan) * scale)
}

// The linear length stands unless the valley is plainly shorter, as where curves only touch, or
// plainly longer, as on the far side of a distant position.
fn traced_length(valley: [Arm], linear_length: F64) -> F64 {
  length = max(valley[0].length, valley[1].length)
  reach = max(valley[0].reach, valley[1].reach)
  max(min(linear_length, longest_ellipse_per_valley * length), reach / longest_valley_per_ellipse)
}

fn Ellipse.along(fit: Fit, semi_major: F64, half_width: F64) -> Ellipse {
  Ellipse {
    center: fit.position,
    semi_major,
    semi_minor: min(half_width, semi_major),
    bearing: bearing(Point.zero(), fit.shallow.direction).floor_mod(180.0),
  }
}

// Returns a circle to draw for a region that nothing bounds. It reaches so far that the whole scene
// is lost in rounding, which is about where an ellipse ends if only rounding bounds it.
pub fn horizon(observations: [Observation], fit: Fit, region_radius: F64) -> Ellipse {
  radius = region_radius * scene_span(observations) / F64.epsilon()
  Ellipse { center: fit.position, semi_major: radius, semi_minor: radius, bearing: 0.0 }
}

// Where circles only touch, the linear ellipse is endless, but they soon curve apart.
fn half_length(observations: [Observation], fit: Fit, bend: Spread, region_radius: F64) -> F64 {
  linear_length = region_radius / fit.shallow.stiffness.sqrt()

  // Over a length t, a curve strays from its tangent by curvature × t² / 2.
  var parting_length = max((2.0 * region_radius / bend.squares.sqrt()).sqrt(), smallest_length)

  // That's too short beside a sighted landmark, where a sighting soon loses its weight. So it's
  // only believed if chi-square really has risen at both ends.
  while parting_length < linear_length {
    end = fit.shallow.direction * parting_length
    if [end, -end].all(
      step => fit.rise_at(observations, step) >= least_rise_share * region_radius.powi(2)
    ) {
      return parting_length
    }

    parting_length *= parting_growth
  }

  linear_length
}
