// Whether there are too few independent observations to fix a position.
//
// Observations have two ways to fix one, and they're dependent if they do neither:
// - Their own lines and circles cross, by more than their errors can explain.
// - An instrument's readings are compared with each other, which cancels its offset, and that
//   leaves no whole curve fitting.
//
// Both are judged at a fit. The plainest case, that they all measure one thing, needs no fit.

import ./contour { Contour }
import ./fit { Fit, chi_square_at, refine }
import ./instruments { without_idle }
import ./layout { every_landmark, farthest, scene_center, scene_span, separation }
import ./observation { Instrument, Observation }
import ./offset { Offsets }
import ./plane { Point, Vector, distance, heading }
import ./spread { Spread }
import ./valley { Arm, arms }

// A patch is at most this many times as long as its field of landmarks.
const longest_patch = 1.25

// A patch that's as long as that field is at most this many times as long as it's wide. One that's
// half that long may be twice as thin, and so on.
const thinnest_patch = 4.0

// Errors stop a valley a little short of the landmark where its curve ends. So it counts as
// reaching one if it's this many times as long as the gap.
const length_per_gap = 20.0

// Rough ranges may leave a wider gap, but only down to this ratio, or a blot could pass for a
// curve.
const least_length_per_gap = 3.0

// `best` is the best fit to the same observations.
pub fn is_dependent(observations: [Observation], fit: Fit, best: Fit, region_radius: F64) -> Bool {
  not own_curves_cross(observations, fit, region_radius)
    and not comparisons_fix_position(observations, fit, best, region_radius)
}

// Whether the observations are all repeats, however much they disagree. The one thing may be a
// quantity, or if every offset is unknown, the gap between two quantities.
pub fn measure_one_thing(observations: [Observation]) -> Bool {
  active = without_idle(observations)
  first = active.first() else return true
  if active.all(other => separation(first.quantity, other.quantity) == 0.0) { return true }
  if active.any(given => given.unknown_offset() is none) { return false }

  others = active.filter(other => not is_repeat(first, other))
  others.all(other => is_repeat(others[0], other))
}

// An angle that's measured backward isn't a repeat, since its offset then works the other way.
fn is_repeat(a: Observation, b: Observation) -> Bool {
  separation(a.quantity, b.quantity) == 0.0 and a.quantity.has_same_landmarks(b.quantity)
}

// The first way. Two readings of one instrument are told apart by their own errors, but two
// instruments by their offsets' too. A reading with an unknown offset has no curve of its own.
fn own_curves_cross(observations: [Observation], fit: Fit, region_radius: F64) -> Bool {
  // Plain observations needn't be copied.
  if observations.all(given => given.instrument is none) {
    return not describe_one_curve(observations, fit, region_radius)
  }

  known = observations.filter(given => given.unknown_offset() is none)
  not describe_one_curve(blurred_by_offsets(known, fit.position), fit, region_radius)
    or known
      .group_by(given => given.instrument?.id)
      .any((_, readings) => not describe_one_curve(readings, fit, region_radius))
}

// Returns plain observations, where the mean of each instrument's is as doubtful as its offset.
fn blurred_by_offsets(known: [Observation], position: Point) -> List<Observation> {
  offsets = Offsets.at(known, position)
  known.map(given => {
    instrument = given.instrument else return given
    offset_sigma = instrument.offset_sigma else panic("its offset isn't unknown")
    looseness = offset_sigma * offsets.by_id[instrument.id].weight.sqrt()
    Observation { ..given, sigma: given.sigma * looseness, instrument: none }
  })
}

// Whether all the observations describe one line or circle, as far as their errors can tell. That
// covers repeated measurements, ranges to a tight cluster of landmarks, sightings along one line,
// and a resection's "danger circle".
fn describe_one_curve(observations: [Observation], fit: Fit, region_radius: F64) -> Bool {
  ranges = observations.filter(observation => observation.quantity is :range(_))
  sightings = observations.filter(observation => observation.quantity is not :range(_))
  var contours = sightings.map(sighting => Contour.of(sighting, fit))
  if not ranges.is_empty() {
    merged = as_one_range(ranges, fit.position, region_radius) else return false
    contours.push(Contour.of_loose_circle(merged, fit, region_radius))
  }

  tilts = Spread.of(contours.map(contour => (contour.tilt, 1.0 / contour.tilt_sigma.powi(2))))

  var least_curvature = -F64.infinity(), most_curvature = F64.infinity()
  for contour in contours {
    least_curvature =
      max(least_curvature, contour.curvature - region_radius * contour.curvature_sigma)
    most_curvature =
      min(most_curvature, contour.curvature + region_radius * contour.curvature_sigma)
  }

  tilts.squares <= region_radius.powi(2) and least_curvature <= most_curvature
}

// Returns a range through `position` that says as much as all of these do, if there is one.
fn as_one_range(ranges: [Observation], position: Point, region_radius: F64) -> Observation? {
  require not ranges.is_empty()

  // These are measured from the first landmark, so that the mean of its repeats is exact.
  first = ranges[0].quantity.landmark()
  gaps = ranges.map(range => (range.quantity.landmark() - first, 1.0 / range.sigma.powi(2)))
  east = Spread.of(gaps.map(((gap, weight)) => (gap.x, weight)))
  north = Spread.of(gaps.map(((gap, weight)) => (gap.y, weight)))
  center = first + Vector { x: east.mean, y: north.mean }
  radius = distance(center, position)

  // A short tape among rough, distant beacons fits all the way round too, but it's a good position.
  if ranges.any(range => distance(center, range.quantity.landmark()) > radius) { return none }

  are_landmarks_distinct = east.squares + north.squares > region_radius.powi(2)
  if are_landmarks_distinct and not fits_all_round(ranges, center, position, region_radius) {
    return none
  }

  total_weight = gaps.sum(((_, weight)) => weight)
  Observation { quantity: :range(center), value: radius, sigma: 1.0 / total_weight.sqrt() }
}

// Whether the whole circle through `position` is in its confidence region.
fn fits_all_round(
  ranges: [Observation],
  center: Point,
  position: Point,
  region_radius: F64,
) -> Bool {
  radius = distance(center, position)
  limit = chi_square_at(ranges, position) + region_radius.powi(2)
  for degrees in 0..360 by 10 {
    if chi_square_at(ranges, center + heading(F64(degrees)) * radius) > limit { return false }
  }

  true
}

// The second way. There's no formula for the curves that comparisons leave, so this follows the
// fit's valley.
fn comparisons_fix_position(
  observations: [Observation],
  fit: Fit,
  best: Fit,
  region_radius: F64,
) -> Bool {
  active = without_idle(observations)
  comparable = self_checking_instruments(active)
  if comparable.is_empty() { return false }
  if is_outdone_by_patch(observations, fit, best, region_radius) { return true }

  not is_whole_curve(observations, fit, region_radius)
    and comparable.any(instrument => does_without_sigma(active, instrument, fit, region_radius))
}

// Returns the instruments that have enough different readings to help fix a position, beside any
// other observations, even if their offsets are wholly unknown.
fn self_checking_instruments(observations: [Observation]) -> List<Instrument> {
  observations.group_by(given => given.instrument?.id).filter_map((_, readings) => {
    others = unlike_the_first(readings)
    has_third = readings.size < observations.size or not unlike_the_first(others).is_empty()
    if not others.is_empty() and has_third { readings[0].instrument } else { none }
  })
}

fn unlike_the_first(readings: [Observation]) -> List<Observation> {
  readings.filter(reading => not reading.quantity.has_same_landmarks(readings[0].quantity))
}

// A valley that fits plainly worse than a patch is only another position, whatever its shape.
fn is_outdone_by_patch(
  observations: [Observation],
  fit: Fit,
  best: Fit,
  region_radius: F64,
) -> Bool {
  fit.chi_square > best.chi_square + region_radius.powi(2)
    and is_patch(observations, arms(observations, best, region_radius), region_radius)
}

// Given that no whole curve fits, whether none would if this instrument's offset were wholly
// unknown. If one would, only the sigma cuts it short, which is for the first way to judge.
fn does_without_sigma(
  observations: [Observation],
  instrument: Instrument,
  fit: Fit,
  region_radius: F64,
) -> Bool {
  if instrument.offset_sigma is none { return true }

  unknown = Instrument { ..instrument, offset_sigma: none }
  freed = observations.map(given => {
    if given.instrument == instrument { given.made_with(unknown) } else { given }
  })

  refit = refine(freed, fit.position) else panic("a fit is never on a sighted landmark")
  not is_whole_curve(freed, refit, region_radius)
}

// Whether a fit's region holds the whole of the curve that it's on. Such a curve is a loop, or
// only ends at a landmark or at infinity.
fn is_whole_curve(observations: [Observation], fit: Fit, region_radius: F64) -> Bool {
  valley = arms(observations, fit, region_radius)
  if is_patch(observations, valley, region_radius) { return false }

  field_width = 2.0 * landmark_spread(observations)
  valley.any(arm => arm.is_loop_wider_than(field_width))
    or runs_end_to_end(observations, valley, region_radius)
}

// Whether each of a valley's arms reaches a landmark or infinity.
fn runs_end_to_end(observations: [Observation], valley: [Arm], region_radius: F64) -> Bool {
  length = min(valley[0].length + valley[1].length, scene_span(observations))
  active = without_idle(observations)
  landmarks = every_landmark(active)

  // The errors in ranges blur their end of a curve.
  roughest =
    active.filter(given => given.quantity is :range(_)).map(range => range.sigma).max() else 0.0
  tolerance =
    max(length / length_per_gap, min(region_radius * roughest, length / least_length_per_gap))

  ends = valley
    .filter(arm => not arm.is_endless)
    .map(arm => landmark_near(landmarks, arm.end(), tolerance))
  if ends.has(none) { return false }

  // A curve may double back round a second landmark, but a blot on one landmark isn't a curve.
  ends.size < 2
    or valley
      .flat_map(arm => arm.floor)
      .any(place => landmark_near(landmarks, place, tolerance) is some(other) and other != ends[0])
}

// Whether a valley is too short and wide to be a curve. Among close landmarks, even such a patch
// ends near two of them.
fn is_patch(observations: [Observation], valley: [Arm], region_radius: F64) -> Bool {
  if valley.any(arm => arm.is_endless) { return false }

  // It's measured in the middle, since any region is thin beside a sighted landmark.
  (start, end) = (valley[0].end().position, valley[1].end().position)
  floor = valley.flat_map(arm => arm.floor)
  middle = floor.max_by(
    place => min(distance(place.position, start), distance(place.position, end))
  ) else panic("an arm starts at its fit")
  extent = farthest(floor.map(place => place.position), middle.position)
  spread = landmark_spread(observations)

  // A floor that's level is a curve, however soon landmarks cut it short.
  half_length = max(extent, region_radius / middle.shallow.stiffness.sqrt())
  half_width = region_radius / middle.steep.stiffness.sqrt()
  extent < longest_patch * spread
    and half_length / half_width < thinnest_patch * spread / half_length
}

// Returns how far the instruments' landmarks reach from their center.
fn landmark_spread(observations: [Observation]) -> F64 {
  readings = without_idle(observations).filter(given => given.instrument is not none)
  farthest(every_landmark(readings), scene_center(readings))
}

fn landmark_near(landmarks: [Point], place: Fit, tolerance: F64) -> Point? {
  landmarks
    .filter(landmark => distance(landmark, place.position) <= tolerance)
    .min_by(landmark => distance(landmark, place.position))
}
