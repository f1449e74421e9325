// Finds every place that fits a set of observations about as well as the best one does.

import ./fit { Fit, chi_square_at, refine, refine_in }
import ./instruments { has_active_instrument, idle_instruments, without_idle }
import ./layout { distinct_landmarks, scene_span, separation }
import ./locus { crossings, footholds, spirals }
import ./observation { Observation }
import ./offset { Offsets }
import ./plane { Point, heading }

// A plausible position is near every observation's locus, so crossing a few varied ones leads to
// one, and crossing every pair would take cubic time. Those few are the panel.
pub const usual_panel_size = 8

// How many points a search with instruments starts from, besides the crossings. A few observations
// can leave narrow fits close together, but more than a panel of them seldom do.
const spiral_size = 128
const crowd_spiral_size = 48

// A few instruments also get a small panel each, of their own most precise readings.
const most_own_panels = 4
const own_panel_size = 4
const own_spiral_size = 24

// Returns the distinct fits whose chi-square is within `margin` of the least, best first.
pub fn best_fits(
  observations: [Observation],
  margin: F64,
  panel_size: Size = usual_panel_size,
) -> List<Fit> {
  claim result.all(fit => fit.is_scored_by(observations))
  claim are_within(result, margin)

  seats = panel(observations, panel_size)
  members = picked(observations, seats)
  span = scene_span(observations)

  // A reading with an unknown offset has no curve of its own.
  curves = members.filter(member => member.unknown_offset() is none)
  var starts = List<Point>()
  for rank, member in curves {
    for other in curves[..rank] { starts += crossings(other, member) }
    starts += footholds(member, span)
  }

  if has_active_instrument(observations) {
    count = if without_idle(observations).size <= panel_size {
      spiral_size
    } else {
      crowd_spiral_size
    }

    starts += spirals(distinct_landmarks(members), count)
    sighted = distinct_landmarks(members.filter(member => member.quantity is not :range(_)))
    starts += sighted.map(landmark => best_approach(observations, landmark, span))
    for own in own_panels(observations, seats) {
      starts += spirals(distinct_landmarks(picked(observations, own)), own_spiral_size)
    }
  }

  best_fits_from(observations, starts, margin)
}

// Returns a point just beside a landmark, on the side that fits best. A sighting of it can read
// anything there, which often makes a fit too narrow for a spiral to find.
fn best_approach(observations: [Observation], landmark: Point, span: F64) -> Point {
  var side = 0.0, swing = 120.0
  while swing > 1e-3 {
    side = [side, side - swing, side + swing].min_by(
      degrees => chi_square_at(observations, landmark + heading(degrees) * span * 1e-5)
    ) else panic("there are three sides")
    swing /= 2.0
  }

  landmark + heading(side) * span * 1e-5
}

// Like `best_fits`, but among the fits that are downhill from `starts`, and any mirror image of the
// best.
pub fn best_fits_from(observations: [Observation], starts: [Point], margin: F64) -> List<Fit> {
  claim result.all(fit => fit.is_scored_by(observations))
  claim are_within(result, margin)

  span = scene_span(observations)
  downhill = starts.filter_map(start => refine_in(observations, span, start))
  best = downhill.min_by(fit => fit.chi_square) else return []
  images = firmest_crossings(without_idle(observations), best.position)
    .filter_map(start => refine_in(observations, span, start))

  fits = (downhill + images).sorted_by(fit => fit.chi_square)
  var distinct = List<Fit>()
  for fit in fits {
    invariant distinct.all(
      kept => fits[0].chi_square <= kept.chi_square <= fits[0].chi_square + margin
    )

    // Written this way, a NaN stops it too, which the proof needs.
    if not (fit.chi_square <= fits[0].chi_square + margin) { break }
    if not distinct.any(better => is_same_place(observations, better, fit)) { distinct.push(fit) }
  }

  prove every one in distinct {
    every other in distinct { one.chi_square <= other.chi_square + margin }
  } by {
    adding_keeps_order(fits[0].chi_square, other.chi_square, margin)
  }

  distinct
}

proof fn adding_keeps_order(least: F64, other: F64, margin: F64) {
  require least <= other <= least + margin

  claim least + margin <= other + margin
}

spec fn are_within(fits: [Fit], margin: F64) -> Bool {
  fits.all(one => fits.all(other => one.chi_square <= other.chi_square + margin))
}

// Returns the crossings of the two observations that hold a position most firmly. Any mirror image
// is near one of them, though it may be far from where rough observations cross.
fn firmest_crossings(observations: [Observation], position: Point) -> List<Point> {
  if observations.is_empty() { return [] }
  offsets = Offsets.at(observations, position)
  slopes = observations.map(given => offsets.gradient(given) / given.sigma)
  first = slopes.find_max_by(slope => slope.length_squared()) else panic("there's a slope")
  second =
    slopes.find_max_by(slope => slope.cross(slopes[first]).abs()) else panic("there's a slope")
  if observations[first].instrument is none and observations[second].instrument is none {
    return crossings(observations[first], observations[second])
  }

  // A reading only holds a position firmly beside another that shares its offset.
  var chosen: List<Int> = [first]
  chosen.push_unique(second)
  for index in [first, second] {
    if firmest_partner(observations, index, chosen, position) is some(partner) {
      chosen.push(partner)
    }
  }

  few = picked(observations, chosen)
  fits = spirals(distinct_landmarks(few), crowd_spiral_size).filter_map(start => refine(few, start))
  var places = List<Fit>()
  for fit in fits.sorted_by(fit => fit.chi_square) {
    if not places.any(better => is_same_place(few, better, fit)) { places.push(fit) }
  }

  places.map(fit => fit.position)
}

// Returns the reading of the same instrument that says most when it's compared with this one,
// besides those that are `taken`.
fn firmest_partner(observations: [Observation], index: Int, taken: [Int], position: Point) -> Int? {
  reading = observations[index]
  id = try reading.instrument?.id
  slope = reading.quantity.gradient_at(position)
  List
    .filled_by(observations.size, other => other)
    .filter(other => observations[other].instrument?.id == id and not taken.has(other))
    .max_by(other => {
      gap = observations[other].quantity.gradient_at(position) - slope
      gap.length() / observations[other].sigma.hypot(reading.sigma)
    })
}

// Two fits are different places if there's a ridge between them. The ridge can be very low, so that
// mirror images stay apart even when their ellipses overlap.
fn is_same_place(observations: [Observation], better: Fit, worse: Fit) -> Bool {
  gap = better.position - worse.position
  gap_in_sigmas = gap.length() * max(better.shallow.stiffness, worse.shallow.stiffness).sqrt()

  // Far from the origin, rounding stops fits a little short of the place that they're heading for.
  rounding_in_sigmas = 4.0 * F64.epsilon() * worse.position.length() * worse.steep.stiffness.sqrt()
  if gap_in_sigmas <= 1e-3 + min(rounding_in_sigmas, 1.0) {
    return not are_separate_flats(observations, better, worse)
  }

  // However far off the better fit is, the ridge may be only a few sigmas from the worse one.
  nearest = min(0.05, 1.0 / gap_in_sigmas)
  least_ridge = 1e-9 * (1.0 + worse.chi_square)
  [0.5, 0.25, 0.75, 0.05, nearest].all(
    share => worse.rise_at(observations, gap * share) <= least_ridge
  )
}

// Where curves only touch, a fit is flat, so any gap along it is no sigmas at all. With offsets,
// curves can touch in several places.
fn are_separate_flats(observations: [Observation], better: Fit, worse: Fit) -> Bool {
  gap = better.position - worse.position
  if gap.length() * max(better.steep.stiffness, worse.steep.stiffness).sqrt() <= 1.0 {
    return false
  }

  // Right on a sighted landmark, the ridges are nothing but rounding.
  has_active_instrument(observations)
    and gap.length() > 1e-6 * scene_span(observations)
    and worse.rise_at(observations, gap * 0.5) > 1e-3
}

// Returns the indexes of the observations that a search takes its starts from.
pub fn on_any_panel(observations: [Observation], panel_size: Size) -> List<Int> {
  seats = panel(observations, panel_size)
  seats + own_panels(observations, seats).flat_map(own => own.filter(index => not seats.has(index)))
}

// Returns the indexes of up to `size` observations, each as unlike those before it as possible, so
// that a thousand repeats of one measurement can't crowd out the one that crosses them. An idle
// instrument's readings are never among them.
fn panel(observations: [Observation], size: Size) -> List<Int> {
  most_varied(observations, active_indexes(observations), size, _ => 1.0)
}

// Rough readings of distant landmarks can take all of a panel's `seats`, and starts that far apart
// miss a narrow fit among close ones. So this returns a small panel for each of the most precise
// instruments that are crowded out, where the plain observations count as one.
fn own_panels(observations: [Observation], seats: [Int]) -> List<List<Int>> {
  if not has_active_instrument(observations) { return [] }

  var panels = active_indexes(observations)
    .sorted_by(index => observations[index].sigma)
    .group_by(index => observations[index].instrument?.id)
    .map((_, own) => most_varied(observations, own, own_panel_size, given => given.sigma.powi(-2)))
    .filter(own => not own.all(index => seats.has(index)))
    .filter(own => distinct_landmarks(picked(observations, own)).size > 1)
  panels.sort_by(own => least_blur(picked(observations, own)))
  panels.truncate(most_own_panels)
  panels
}

// Returns the least expected error, as a length, for a position among these observations'
// landmarks.
fn least_blur(few: [Observation]) -> F64 {
  span = scene_span(few)
  blurs = few.map(given => {
    if given.quantity is :range(_) { given.sigma } else { given.sigma.to_radians() * span }
  })

  blurs.min() else panic("a panel isn't empty")
}

fn picked(observations: [Observation], indexes: [Int]) -> List<Observation> {
  indexes.map(index => observations[index])
}

fn active_indexes(observations: [Observation]) -> List<Int> {
  idle = idle_instruments(observations)
  List
    .filled_by(observations.size, index => index)
    .filter(index => not observations[index].is_among(idle))
}

// Picks up to `size` of these indexes. After the first, each has the most weighted separation from
// those before it.
fn most_varied(
  observations: [Observation],
  indexes: [Int],
  size: Size,
  weight: fn(Observation) -> F64,
) -> List<Int> {
  var novelty = indexes.map(_ => F64.infinity())
  var members = List<Int>()
  for _ in 0..min(size, indexes.size) {
    newest = novelty.find_max_by(amount => amount) else panic("there's an observation left to pick")
    members.push(indexes[newest])
    measured = observations[indexes[newest]].quantity
    for rank, index in indexes {
      given = observations[index]
      novelty[rank] = min(novelty[rank], separation(given.quantity, measured) * weight(given))
    }

    novelty[newest] = -1.0
  }

  members
}
