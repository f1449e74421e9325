// Chooses where a search starts. Each start is then moved downhill to a fit, so it only has to be
// in the right valley.

import ./fit { chi_square_at, refine }
import ./instruments { has_active_instrument, without_idle }
import ./layout { distinct_landmarks, scene_span }
import ./locus { crossings, footholds, spirals }
import ./observation { Observation }
import ./offset { Offsets }
import ./panel { own_panels, panel, picked }
import ./places { distinct_places }
import ./plane { Point, heading }

// How many points a search with instruments starts from, besides the crossings. A few observations
// can leave narrow fits close together, but more than a panel of them seldom do.
const spiral_size = 128
const crowd_spiral_size = 48
const own_spiral_size = 24

// Returns the starts for a search that knows of no fit yet. An offset moves its readings' curves,
// so instruments need more than the places where those cross.
pub fn first_starts(observations: [Observation], panel_size: Size) -> List<Point> {
  seats = panel(observations, panel_size)
  members = picked(observations, seats)
  span = scene_span(observations)
  if not has_active_instrument(observations) { return on_curves(members, span) }

  on_curves(members, span)
    + around_panel(observations, members, panel_size)
    + beside_sighted_landmarks(observations, members, span)
    + around_own_panels(observations, seats)
}

// Returns where the members' curves cross, and footholds on each in case nothing crosses it.
fn on_curves(members: [Observation], span: F64) -> List<Point> {
  // A reading with an unknown offset has no curve of its own.
  curves = members.filter(member => member.unknown_offset() is none)
  var starts = List<Point>()
  for rank, member in curves {
    for other in curves[..rank] { starts += crossings(other, member) }
    starts += footholds(member, span)
  }

  starts
}

fn around_panel(
  observations: [Observation],
  members: [Observation],
  panel_size: Size,
) -> List<Point> {
  is_crowd = without_idle(observations).size > panel_size
  spirals(distinct_landmarks(members), if is_crowd { crowd_spiral_size } else { spiral_size })
}

fn around_own_panels(observations: [Observation], seats: [Int]) -> List<Point> {
  own_panels(observations, seats)
    .flat_map(own => spirals(distinct_landmarks(picked(observations, own)), own_spiral_size))
}

fn beside_sighted_landmarks(
  observations: [Observation],
  members: [Observation],
  span: F64,
) -> List<Point> {
  sighted = distinct_landmarks(members.filter(member => member.quantity is not :range(_)))
  sighted.map(landmark => best_approach(observations, landmark, span))
}

// Returns a point just beside a landmark, on the side that fits best. A sighting of it can read
// anything there, which often makes a fit too narrow for a spiral to find.
fn best_approach(observations: [Observation], landmark: Point, span: F64) -> Point {
  var side = 0.0, swing = 120.0
  while swing > 1e-3 {
    side = [side, side - swing, side + swing].min_by(
      degrees => chi_square_at(observations, landmark + heading(degrees) * span * 1e-5)
    ) else panic("there are three sides")
    swing /= 2.0
  }

  landmark + heading(side) * span * 1e-5
}

// Returns starts for any mirror image of a position. It's near another place that fits the
// observations that hold the position most firmly, though it may be far from where rough ones
// cross.
pub fn mirror_starts(observations: [Observation], position: Point) -> List<Point> {
  if observations.is_empty() { return [] }
  (first, second) = firmest_pair(observations, position)
  if observations[first].instrument is none and observations[second].instrument is none {
    return crossings(observations[first], observations[second])
  }

  spiral_search(picked(observations, with_partners(observations, first, second, position)))
}

// Returns the index of the observation that holds a position most firmly, and of the one that holds
// it most firmly along the first one's curve.
fn firmest_pair(observations: [Observation], position: Point) -> (Int, Int) {
  offsets = Offsets.at(observations, position)
  slopes = observations.map(given => offsets.gradient(given) / given.sigma)
  first = slopes.find_max_by(slope => slope.length_squared()) else panic("there's a slope")
  second =
    slopes.find_max_by(slope => slope.cross(slopes[first]).abs()) else panic("there's a slope")
  (first, second)
}

// A reading only holds a position firmly beside another that shares its offset. So this returns the
// indexes of a pair, and of a partner for each that has one.
fn with_partners(
  observations: [Observation],
  first: Int,
  second: Int,
  position: Point,
) -> List<Int> {
  var chosen: List<Int> = [first]
  chosen.push_unique(second)
  for index in [first, second] {
    if firmest_partner(observations, index, chosen, position) is some(partner) {
      chosen.push(partner)
    }
  }

  chosen
}

// Returns the reading of the same instrument that says most when it's compared with this one,
// besides those that are `taken`.
fn firmest_partner(observations: [Observation], index: Int, taken: [Int], position: Point) -> Int? {
  reading = observations[index]
  id = try reading.instrument?.id
  slope = reading.quantity.gradient_at(position)
  List
    .filled_by(observations.size, other => other)
    .filter(other => observations[other].instrument?.id == id and not taken.has(other))
    .max_by(other => {
      gap = observations[other].quantity.gradient_at(position) - slope
      gap.length() / observations[other].sigma.hypot(reading.sigma)
    })
}

// Returns the places that fit a few readings, whose offsets leave no formula for their crossings.
fn spiral_search(few: [Observation]) -> List<Point> {
  fits = spirals(distinct_landmarks(few), crowd_spiral_size).filter_map(start => refine(few, start))
  distinct_places(few, fits.sorted_by(fit => fit.chi_square)).map(fit => fit.position)
}
