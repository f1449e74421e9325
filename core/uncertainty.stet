// How well a fit is pinned down: its error ellipse, or that no ellipse would hold it.
//
// Throughout, `sigmas` is the radius of the confidence region, in standard deviations.

import ./fit { Fit, chi_square_at, refine }
import ./instruments { has_active_instrument, without_idle }
import ./layout { scene_center, scene_span }
import ./locus { Locus }
import ./observation { Instrument, Observation, smallest_length }
import ./offset { Offsets }
import ./plane { Point, Vector, bearing, distance, heading }
import ./valley { Arm, arms, is_patch, is_whole_curve }

// `bearing` is that of the major axis, in degrees from 0 up to 180.
pub data Ellipse { center: Point, semi_major: F64, semi_minor: F64, bearing: F64 }

pub fn Ellipse.contains(self, point: Point) -> Bool {
  axis = heading(@bearing)
  offset = point - @center
  (axis.dot(offset) / @semi_major).hypot(axis.cross(offset) / @semi_minor) <= 1.0
}

// Returns the ellipse of the least squares covariance, with corrections that only matter where the
// observations are far from linear across it. It's none if nothing bounds it.
pub fn error_ellipse(observations: [Observation], fit: Fit, sigmas: F64) -> Ellipse? {
  claim if result is some(ellipse) { identical(ellipse.center, fit.position) }

  if has_active_instrument(observations) { return traced_ellipse(observations, fit, sigmas) }

  contours = without_idle(observations).map(observation => Contour.of(observation, fit))
  bend = Spread.of(contours.map(contour => (contour.blurred_curvature(sigmas), contour.weight)))
  wobble = Spread.of(contours.map(contour => (contour.tilt_sigma, contour.weight)))

  semi_major = half_length(observations, fit, bend, sigmas)
  if not semi_major.is_finite() { return none }

  // A long, thin region bows along a circle or fans out along a ray, and would leave a straight
  // ellipse of the linear width.
  linear_width = sigmas / fit.steep.stiffness.sqrt()
  bow = bend.mean * semi_major.powi(2) / 2.0
  fan = wobble.mean * semi_major
  Ellipse.along(fit, semi_major, linear_width.hypot(bow).hypot(fan))
}

// Makes the same corrections where there are offsets, by measuring the region.
fn traced_ellipse(observations: [Observation], fit: Fit, sigmas: F64) -> Ellipse? {
  claim if result is some(ellipse) { identical(ellipse.center, fit.position) }

  // A tiny region would be lost in rounding, so a larger one is measured and scaled down.
  radius = max(sigmas, 0.5)
  valley = arms(observations, fit, radius)
  linear_width = radius / fit.steep.stiffness.sqrt()
  semi_major = max(traced_length(valley, radius / fit.shallow.stiffness.sqrt()), linear_width)
  if not semi_major.is_finite() { return none }

  var bow = 0.0, fan = 0.0
  for place in valley.flat_map(arm => arm.floor[1..]) {
    // Beyond the ellipse's end, only the share that has built up by then counts.
    offset = place.position - fit.position
    share = min(semi_major / offset.length(), 1.0)
    bow = max(bow, offset.dot(fit.steep.direction).abs() * share.powi(2))
    fan = max(fan, (1.0 / place.steep.stiffness.sqrt() - linear_width / radius) * share)
  }

  scale = sigmas / radius
  Ellipse.along(fit, semi_major * scale, linear_width.hypot(bow).hypot(fan) * scale)
}

// The linear length stands unless the valley is plainly shorter, as where curves only touch, or
// plainly longer, as on the far side of a distant position.
fn traced_length(valley: [Arm], linear_length: F64) -> F64 {
  length = max(valley[0].length, valley[1].length)
  reach = max(valley[0].reach, valley[1].reach)
  max(min(linear_length, 1.2 * length), reach / 1.5)
}

fn Ellipse.along(fit: Fit, semi_major: F64, half_width: F64) -> Ellipse {
  Ellipse {
    center: fit.position,
    semi_major,
    semi_minor: min(half_width, semi_major),
    bearing: bearing(Point.zero(), fit.shallow.direction).floor_mod(180.0),
  }
}

// Returns a circle to draw for a region that nothing bounds. It reaches so far that the whole scene
// is lost in rounding, which is about where an ellipse ends if only rounding bounds it.
pub fn horizon(observations: [Observation], fit: Fit, sigmas: F64) -> Ellipse {
  radius = sigmas * scene_span(observations) / F64.epsilon()
  Ellipse { center: fit.position, semi_major: radius, semi_minor: radius, bearing: 0.0 }
}

// Where circles only touch, the linear ellipse is endless, but they soon curve apart.
fn half_length(observations: [Observation], fit: Fit, bend: Spread, sigmas: F64) -> F64 {
  linear_length = sigmas / fit.shallow.stiffness.sqrt()
  var parting_length = max((2.0 * sigmas / bend.squares.sqrt()).sqrt(), smallest_length)

  // That's too short beside a sighted landmark, where a sighting soon loses its weight. So it's
  // only believed if chi-square really has risen at both ends.
  while parting_length < linear_length {
    end = fit.shallow.direction * parting_length
    if [end, -end].all(offset => fit.rise_at(observations, offset) >= 0.7 * sigmas.powi(2)) {
      return parting_length
    }

    parting_length *= 1.2
  }

  linear_length
}

// Returns the standard deviation of each of a fit's offsets, by its instrument's id, allowing for
// the doubt in the position. `ellipse` is the fit's own.
pub fn offset_sigmas(
  observations: [Observation],
  fit: Fit,
  ellipse: Ellipse,
  sigmas: F64,
) -> Map<Int, F64> {
  offsets = Offsets.at(observations, fit.position)
  if offsets.by_id.is_empty() { return Map() }

  floor = arms(observations, fit, sigmas).flat_map(arm => arm.places())
  valley_drifts = offsets.drifts(observations, floor)
  ellipse_drifts = offsets.drifts(observations, plausible_places(observations, fit, ellipse))
  Map.of_pairs(offsets.by_id.map((id, offset) => {
    // On its own landmark, a lone sighting could read anything.
    slope = offset.gradient()
    if not slope.is_finite() { return (id, 180.0) }

    across = slope.dot(fit.steep.direction) / fit.steep.stiffness.sqrt()
    along = if ellipse.semi_major < sigmas / fit.shallow.stiffness.sqrt() {
      // The ellipse was cut short, as where curves only touch, so the slope can't be trusted.
      valley_drifts[id] / sigmas
    } else {
      slope.dot(fit.shallow.direction) / fit.shallow.stiffness.sqrt()
    }

    // An offset may change far faster elsewhere than at the fit, and three sigmas have to cover
    // that.
    least = max(valley_drifts[id], ellipse_drifts[id]) / 3.0
    sigma = max((1.0 / offset.weight.sqrt()).hypot(across).hypot(along), least)
    (id, min(sigma, offset.instrument.offset_sigma else sigma))
  }))
}

// Returns places all over an ellipse, except those that the observations rule out by five sigmas,
// such as any that are behind a sighted landmark.
fn plausible_places(observations: [Observation], fit: Fit, ellipse: Ellipse) -> List<Point> {
  major = heading(ellipse.bearing) * ellipse.semi_major
  minor = heading(ellipse.bearing + 90.0) * ellipse.semi_minor
  List
    .filled_by(12, hour => heading(30.0 * F64(hour)))
    .flat_map(
      way => [0.5, 1.0].map(share => ellipse.center + (major * way.y + minor * way.x) * share)
    )
    .filter(place => chi_square_at(observations, place) <= fit.chi_square + 25.0)
}

// Whether a whole curve fits, as far as the errors can tell. `best` is the best fit to the same
// observations.
pub fn is_dependent(observations: [Observation], fit: Fit, best: Fit, sigmas: F64) -> Bool {
  if observations.all(given => given.instrument is none) {
    return describe_one_curve(observations, fit, sigmas)
  }

  known = observations.filter(given => given.unknown_offset() is none)
  if not are_alike(known, fit, sigmas) { return false }

  // That takes an offset to be as doubtful as its sigma, but its own readings may say more.
  active = without_idle(observations)
  tools = self_checking_instruments(active)
  if tools.is_empty() { return true }

  // A valley that fits plainly worse than a patch is only another position.
  is_plainly_worse = fit.chi_square > best.chi_square + sigmas.powi(2)
  if is_plainly_worse and is_patch(observations, best, sigmas) { return false }

  is_whole_curve(observations, fit, sigmas)
    or tools.all(
      tool => tool.offset_sigma is not none and is_curve_without_sigma(active, tool, fit, sigmas)
    )
}

// Whether a whole curve would fit if this instrument's offset were wholly unknown.
fn is_curve_without_sigma(
  observations: [Observation],
  tool: Instrument,
  fit: Fit,
  sigmas: F64,
) -> Bool {
  unknown = Instrument { ..tool, offset_sigma: none }
  freed = observations.map(given => if given.instrument == tool {
    given.made_with(unknown)
  } else {
    given
  })

  refit = refine(freed, fit.position) else panic("a fit is never on a sighted landmark")
  is_whole_curve(freed, refit, sigmas)
}

// Returns the instruments that have enough different readings to help fix a position, beside any
// other observations, even if their offsets are wholly unknown.
fn self_checking_instruments(observations: [Observation]) -> List<Instrument> {
  observations.group_by(given => given.instrument?.id).filter_map((_, readings) => {
    others = unlike_the_first(readings)
    has_third = readings.size < observations.size or not unlike_the_first(others).is_empty()
    if not others.is_empty() and has_third { readings[0].instrument } else { none }
  })
}

fn unlike_the_first(readings: [Observation]) -> List<Observation> {
  readings.filter(reading => not reading.quantity.has_same_landmarks(readings[0].quantity))
}

// Whether observations with no unknown offset describe one line or circle. Two readings of one
// instrument are told apart by their own errors, but two instruments by their offsets' too.
fn are_alike(known: [Observation], fit: Fit, sigmas: F64) -> Bool {
  offsets = Offsets.at(known, fit.position)
  loosened = known.map(given => {
    instrument = given.instrument else return given

    // This makes the mean of an instrument's readings as doubtful as its offset does.
    offset_sigma = instrument.offset_sigma else panic("its offset isn't unknown")
    looseness = offset_sigma * offsets.by_id[instrument.id].weight.sqrt()
    Observation { ..given, sigma: given.sigma * looseness, instrument: none }
  })

  describe_one_curve(loosened, fit, sigmas)
    and known
      .group_by(given => given.instrument?.id)
      .all((_, readings) => describe_one_curve(readings, fit, sigmas))
}

// Whether all the observations describe one line or circle, as far as their errors can tell. That
// covers repeated measurements, ranges to a tight cluster of landmarks, sightings along one line,
// and a resection's "danger circle".
fn describe_one_curve(observations: [Observation], fit: Fit, sigmas: F64) -> Bool {
  ranges = observations.filter(observation => observation.quantity is :range(_))
  sightings = observations.filter(observation => observation.quantity is not :range(_))
  var contours = sightings.map(sighting => Contour.of(sighting, fit))
  if not ranges.is_empty() {
    merged = as_one_range(ranges, fit.position, sigmas) else return false
    contours.push(Contour.of_loose_circle(merged, fit, sigmas))
  }

  tilts = Spread.of(contours.map(contour => (contour.tilt, 1.0 / contour.tilt_sigma.powi(2))))

  var least_curvature = -F64.infinity(), most_curvature = F64.infinity()
  for contour in contours {
    least_curvature = max(least_curvature, contour.curvature - sigmas * contour.curvature_sigma)
    most_curvature = min(most_curvature, contour.curvature + sigmas * contour.curvature_sigma)
  }

  tilts.squares <= sigmas.powi(2) and least_curvature <= most_curvature
}

// Returns a range through `position` that says as much as all of these do, if there is one.
fn as_one_range(ranges: [Observation], position: Point, sigmas: F64) -> Observation? {
  require not ranges.is_empty()

  // These are measured from the first landmark, so that the mean of its repeats is exact.
  first = ranges[0].quantity.landmark()
  offsets = ranges.map(range => (range.quantity.landmark() - first, 1.0 / range.sigma.powi(2)))
  east = Spread.of(offsets.map(((offset, weight)) => (offset.x, weight)))
  north = Spread.of(offsets.map(((offset, weight)) => (offset.y, weight)))
  center = first + Vector { x: east.mean, y: north.mean }
  radius = distance(center, position)

  // A short tape among rough, distant beacons fits all the way round too, but it's a good position.
  if ranges.any(range => distance(center, range.quantity.landmark()) > radius) { return none }

  are_landmarks_distinct = east.squares + north.squares > sigmas.powi(2)
  if are_landmarks_distinct and not fits_all_round(ranges, center, position, sigmas) { return none }
  total_weight = offsets.sum(((_, weight)) => weight)
  Observation { quantity: :range(center), value: radius, sigma: 1.0 / total_weight.sqrt() }
}

// Whether the whole circle through `position` is in its confidence region.
fn fits_all_round(ranges: [Observation], center: Point, position: Point, sigmas: F64) -> Bool {
  radius = distance(center, position)
  limit = chi_square_at(ranges, position) + sigmas.powi(2)
  for degrees in 0..360 by 10 {
    if chi_square_at(ranges, center + heading(F64(degrees)) * radius) > limit { return false }
  }

  true
}

// Whether a fit is far outside the scene and could as well be at any greater distance. From far
// enough away all landmarks line up, so small angles always have such a fit.
pub fn runs_off(observations: [Observation], fit: Fit, sigmas: F64) -> Bool {
  outward = fit.position - scene_center(observations)
  outward.length() > 10.0 * scene_span(observations)
    and [1.0, 9.0, 1e6].all(factor => fit.rise_at(observations, outward * factor) <= sigmas.powi(2))
}

// Whether a fit has run off so far that going farther makes no difference at all. Its position is
// then just where the search gave up, and its shape may be nothing but rounding.
pub fn is_at_infinity(observations: [Observation], fit: Fit) -> Bool {
  runs_off(observations, fit, 1e-3)
}

// The curve through a fit along which one observation's quantity stays the same.
data Contour {
  weight: F64,      // Its share of the fit's steep stiffness.
  tilt: F64,        // Its angle to the fit's shallow axis, in radians.
  curvature: F64,   // How sharply it bends toward the fit's steep axis.
  tilt_sigma: F64,  // How much the observation's expected error could change those two.
  curvature_sigma: F64,
}

// An error in a range doesn't turn its circle, so this only allows for rounding.
const range_tilt_sigma = 1e-9

fn Contour.of(observation: Observation, fit: Fit) -> Contour {
  gradient = observation.quantity.gradient_at(fit.position)
  across = gradient.dot(fit.steep.direction)
  along = gradient.dot(fit.shallow.direction)
  straight = Contour {
    weight: (across / observation.sigma).powi(2),
    tilt: (if across < 0.0 { -along } else { along }).atan2(across.abs()),
    curvature: 0.0,
    tilt_sigma: observation.sigma.to_radians(),
    curvature_sigma: 0.0,
  }

  match observation.quantity {
    :bearing_to(_) | :bearing_from(_) => straight
    :range(landmark) => Contour {
      ..straight,
      curvature: -across / max(distance(landmark, fit.position), smallest_length),
      tilt_sigma: range_tilt_sigma,
    }
    :angle(from, to) => {
      circle = Locus.of_angle(from, to, observation.quantity.value_at(fit.position))
      inward = circle.normal - (fit.position - circle.anchor) * circle.curvature
      Contour {
        ..straight,
        curvature: circle.curvature * inward.dot(fit.steep.direction),
        curvature_sigma: 2.0 * straight.tilt_sigma / distance(from, to),
      }
    }
  }
}

// Returns a range's contour, allowing that it can't be told from a circle whose center or radius
// differs by its error.
fn Contour.of_loose_circle(range: Observation, fit: Fit, sigmas: F64) -> Contour {
  // The allowance stops at half of the radius, or a tiny circle could pass for any curve at all.
  share = min(range.sigma / range.value, 0.5 / sigmas)
  contour = Contour.of(range, fit)
  Contour {
    ..contour,
    tilt_sigma: max(share, contour.tilt_sigma),
    curvature_sigma: share * contour.curvature.abs(),
  }
}

// A circle that's smaller than its own error is a blot, which bends no more sharply than its edge.
fn Contour.blurred_curvature(self, sigmas: F64) -> F64 {
  if @weight == 0.0 { return 0.0 }
  @curvature / (1.0 + @curvature.abs() * sigmas / @weight.sqrt())
}

// A weighted mean, and the weighted sum of the squared differences from it.
data Spread { mean: F64, squares: F64 }

fn Spread.of(samples: [(F64, F64)]) -> Spread {
  total_weight = samples.sum(((_, weight)) => weight)
  mean = samples.sum(((value, weight)) => value * (weight / total_weight))
  Spread { mean, squares: samples.sum(((value, weight)) => weight * (value - mean).powi(2)) }
}
