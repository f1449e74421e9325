// Whether there are too few independent observations to fix a position.

import ./contour { Contour }
import ./fit { Fit, chi_square_at, refine }
import ./instruments { without_idle }
import ./observation { Instrument, Observation }
import ./offset { Offsets }
import ./plane { Point, Vector, distance, heading }
import ./spread { Spread }
import ./valley { is_patch, is_whole_curve }

// Whether a whole curve fits, as far as the errors can tell. `best` is the best fit to the same
// observations.
pub fn is_dependent(observations: [Observation], fit: Fit, best: Fit, sigmas: F64) -> Bool {
  if observations.all(given => given.instrument is none) {
    return describe_one_curve(observations, fit, sigmas)
  }

  known = observations.filter(given => given.unknown_offset() is none)
  if not are_alike(known, fit, sigmas) { return false }

  // That takes an offset to be as doubtful as its sigma, but its own readings may say more.
  active = without_idle(observations)
  tools = self_checking_instruments(active)
  if tools.is_empty() { return true }

  // A valley that fits plainly worse than a patch is only another position.
  is_plainly_worse = fit.chi_square > best.chi_square + sigmas.powi(2)
  if is_plainly_worse and is_patch(observations, best, sigmas) { return false }

  is_whole_curve(observations, fit, sigmas)
    or tools.all(
      tool => tool.offset_sigma is not none and is_curve_without_sigma(active, tool, fit, sigmas)
    )
}

// Whether a whole curve would fit if this instrument's offset were wholly unknown.
fn is_curve_without_sigma(
  observations: [Observation],
  tool: Instrument,
  fit: Fit,
  sigmas: F64,
) -> Bool {
  unknown = Instrument { ..tool, offset_sigma: none }
  freed = observations.map(given => if given.instrument == tool {
    given.made_with(unknown)
  } else {
    given
  })

  refit = refine(freed, fit.position) else panic("a fit is never on a sighted landmark")
  is_whole_curve(freed, refit, sigmas)
}

// Returns the instruments that have enough different readings to help fix a position, beside any
// other observations, even if their offsets are wholly unknown.
fn self_checking_instruments(observations: [Observation]) -> List<Instrument> {
  observations.group_by(given => given.instrument?.id).filter_map((_, readings) => {
    others = unlike_the_first(readings)
    has_third = readings.size < observations.size or not unlike_the_first(others).is_empty()
    if not others.is_empty() and has_third { readings[0].instrument } else { none }
  })
}

fn unlike_the_first(readings: [Observation]) -> List<Observation> {
  readings.filter(reading => not reading.quantity.has_same_landmarks(readings[0].quantity))
}

// Whether observations with no unknown offset describe one line or circle. Two readings of one
// instrument are told apart by their own errors, but two instruments by their offsets' too.
fn are_alike(known: [Observation], fit: Fit, sigmas: F64) -> Bool {
  offsets = Offsets.at(known, fit.position)
  loosened = known.map(given => {
    instrument = given.instrument else return given

    // This makes the mean of an instrument's readings as doubtful as its offset does.
    offset_sigma = instrument.offset_sigma else panic("its offset isn't unknown")
    looseness = offset_sigma * offsets.by_id[instrument.id].weight.sqrt()
    Observation { ..given, sigma: given.sigma * looseness, instrument: none }
  })

  describe_one_curve(loosened, fit, sigmas)
    and known
      .group_by(given => given.instrument?.id)
      .all((_, readings) => describe_one_curve(readings, fit, sigmas))
}

// Whether all the observations describe one line or circle, as far as their errors can tell. That
// covers repeated measurements, ranges to a tight cluster of landmarks, sightings along one line,
// and a resection's "danger circle".
fn describe_one_curve(observations: [Observation], fit: Fit, sigmas: F64) -> Bool {
  ranges = observations.filter(observation => observation.quantity is :range(_))
  sightings = observations.filter(observation => observation.quantity is not :range(_))
  var contours = sightings.map(sighting => Contour.of(sighting, fit))
  if not ranges.is_empty() {
    merged = as_one_range(ranges, fit.position, sigmas) else return false
    contours.push(Contour.of_loose_circle(merged, fit, sigmas))
  }

  tilts = Spread.of(contours.map(contour => (contour.tilt, 1.0 / contour.tilt_sigma.powi(2))))

  var least_curvature = -F64.infinity(), most_curvature = F64.infinity()
  for contour in contours {
    least_curvature = max(least_curvature, contour.curvature - sigmas * contour.curvature_sigma)
    most_curvature = min(most_curvature, contour.curvature + sigmas * contour.curvature_sigma)
  }

  tilts.squares <= sigmas.powi(2) and least_curvature <= most_curvature
}

// Returns a range through `position` that says as much as all of these do, if there is one.
fn as_one_range(ranges: [Observation], position: Point, sigmas: F64) -> Observation? {
  require not ranges.is_empty()

  // These are measured from the first landmark, so that the mean of its repeats is exact.
  first = ranges[0].quantity.landmark()
  offsets = ranges.map(range => (range.quantity.landmark() - first, 1.0 / range.sigma.powi(2)))
  east = Spread.of(offsets.map(((offset, weight)) => (offset.x, weight)))
  north = Spread.of(offsets.map(((offset, weight)) => (offset.y, weight)))
  center = first + Vector { x: east.mean, y: north.mean }
  radius = distance(center, position)

  // A short tape among rough, distant beacons fits all the way round too, but it's a good position.
  if ranges.any(range => distance(center, range.quantity.landmark()) > radius) { return none }

  are_landmarks_distinct = east.squares + north.squares > sigmas.powi(2)
  if are_landmarks_distinct and not fits_all_round(ranges, center, position, sigmas) { return none }
  total_weight = offsets.sum(((_, weight)) => weight)
  Observation { quantity: :range(center), value: radius, sigma: 1.0 / total_weight.sqrt() }
}

// Whether the whole circle through `position` is in its confidence region.
fn fits_all_round(ranges: [Observation], center: Point, position: Point, sigmas: F64) -> Bool {
  radius = distance(center, position)
  limit = chi_square_at(ranges, position) + sigmas.powi(2)
  for degrees in 0..360 by 10 {
    if chi_square_at(ranges, center + heading(F64(degrees)) * radius) > limit { return false }
  }

  true
}
