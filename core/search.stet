// Finds every place that fits a set of observations about as well as the best one does.

import ./fit { Fit, chi_square_at, refine, refine_in }
import ./instruments { has_active_instrument, without_idle }
import ./layout { distinct_landmarks, scene_span }
import ./locus { crossings, footholds, spirals }
import ./observation { Observation }
import ./offset { Offsets }
import ./panel { own_panels, panel, picked, usual_panel_size }
import ./places { distinct_places }
import ./plane { Point, heading }

// How many points a search with instruments starts from, besides the crossings. A few observations
// can leave narrow fits close together, but more than a panel of them seldom do.
const spiral_size = 128
const crowd_spiral_size = 48
const own_spiral_size = 24

// Returns the distinct fits whose chi-square is within `margin` of the least, best first.
pub fn best_fits(
  observations: [Observation],
  margin: F64,
  panel_size: Size = usual_panel_size,
) -> List<Fit> {
  claim result.all(fit => fit.is_scored_by(observations))
  claim are_within(result, margin)

  seats = panel(observations, panel_size)
  members = picked(observations, seats)
  span = scene_span(observations)

  // A reading with an unknown offset has no curve of its own.
  curves = members.filter(member => member.unknown_offset() is none)
  var starts = List<Point>()
  for rank, member in curves {
    for other in curves[..rank] { starts += crossings(other, member) }
    starts += footholds(member, span)
  }

  if has_active_instrument(observations) {
    count = if without_idle(observations).size <= panel_size {
      spiral_size
    } else {
      crowd_spiral_size
    }

    starts += spirals(distinct_landmarks(members), count)
    sighted = distinct_landmarks(members.filter(member => member.quantity is not :range(_)))
    starts += sighted.map(landmark => best_approach(observations, landmark, span))
    for own in own_panels(observations, seats) {
      starts += spirals(distinct_landmarks(picked(observations, own)), own_spiral_size)
    }
  }

  best_fits_from(observations, starts, margin)
}

// Returns a point just beside a landmark, on the side that fits best. A sighting of it can read
// anything there, which often makes a fit too narrow for a spiral to find.
fn best_approach(observations: [Observation], landmark: Point, span: F64) -> Point {
  var side = 0.0, swing = 120.0
  while swing > 1e-3 {
    side = [side, side - swing, side + swing].min_by(
      degrees => chi_square_at(observations, landmark + heading(degrees) * span * 1e-5)
    ) else panic("there are three sides")
    swing /= 2.0
  }

  landmark + heading(side) * span * 1e-5
}

// Like `best_fits`, but among the fits that are downhill from `starts`, and any mirror image of the
// best.
pub fn best_fits_from(observations: [Observation], starts: [Point], margin: F64) -> List<Fit> {
  claim result.all(fit => fit.is_scored_by(observations))
  claim are_within(result, margin)

  span = scene_span(observations)
  downhill = starts.filter_map(start => refine_in(observations, span, start))
  best = downhill.min_by(fit => fit.chi_square) else return []
  images = firmest_crossings(without_idle(observations), best.position)
    .filter_map(start => refine_in(observations, span, start))

  fits = (downhill + images).sorted_by(fit => fit.chi_square)
  prove fits.all(fit => fit.is_scored_by(observations))

  plausible = fits.filter(fit => fit.chi_square <= fits[0].chi_square + margin)
  prove plausible.all(fit => fit.is_scored_by(observations))

  distinct = distinct_places(observations, plausible)

  prove every one in distinct {
    every other in distinct { one.chi_square <= other.chi_square + margin }
  } by {
    adding_keeps_order(fits[0].chi_square, other.chi_square, margin)
  }

  distinct
}

proof fn adding_keeps_order(least: F64, other: F64, margin: F64) {
  require least <= other <= least + margin

  claim least + margin <= other + margin
}

spec fn are_within(fits: [Fit], margin: F64) -> Bool {
  fits.all(one => fits.all(other => one.chi_square <= other.chi_square + margin))
}

// Returns the crossings of the two observations that hold a position most firmly. Any mirror image
// is near one of them, though it may be far from where rough observations cross.
fn firmest_crossings(observations: [Observation], position: Point) -> List<Point> {
  if observations.is_empty() { return [] }
  offsets = Offsets.at(observations, position)
  slopes = observations.map(given => offsets.gradient(given) / given.sigma)
  first = slopes.find_max_by(slope => slope.length_squared()) else panic("there's a slope")
  second =
    slopes.find_max_by(slope => slope.cross(slopes[first]).abs()) else panic("there's a slope")
  if observations[first].instrument is none and observations[second].instrument is none {
    return crossings(observations[first], observations[second])
  }

  // A reading only holds a position firmly beside another that shares its offset.
  var chosen: List<Int> = [first]
  chosen.push_unique(second)
  for index in [first, second] {
    if firmest_partner(observations, index, chosen, position) is some(partner) {
      chosen.push(partner)
    }
  }

  few = picked(observations, chosen)
  fits = spirals(distinct_landmarks(few), crowd_spiral_size).filter_map(start => refine(few, start))
  distinct_places(few, fits.sorted_by(fit => fit.chi_square)).map(fit => fit.position)
}

// Returns the reading of the same instrument that says most when it's compared with this one,
// besides those that are `taken`.
fn firmest_partner(observations: [Observation], index: Int, taken: [Int], position: Point) -> Int? {
  reading = observations[index]
  id = try reading.instrument?.id
  slope = reading.quantity.gradient_at(position)
  List
    .filled_by(observations.size, other => other)
    .filter(other => observations[other].instrument?.id == id and not taken.has(other))
    .max_by(other => {
      gap = observations[other].quantity.gradient_at(position) - slope
      gap.length() / observations[other].sigma.hypot(reading.sigma)
    })
}
