// Picks the few observations that a search takes its starts from.

import ./instruments { has_active_instrument, idle_instruments }
import ./layout { distinct_landmarks, scene_span, separation }
import ./observation { Observation }

// A plausible position is near every observation's locus, so crossing a few varied ones leads to
// one, and crossing every pair would take cubic time. Those few are the panel.
pub const usual_panel_size = 8

// A few instruments also get a small panel each, of their own most precise readings.
const most_own_panels = 4
const own_panel_size = 4

// Returns the indexes of the observations that a search takes its starts from.
pub fn on_any_panel(observations: [Observation], panel_size: Size) -> List<Int> {
  seats = panel(observations, panel_size)
  seats + own_panels(observations, seats).flat_map(own => own.filter(index => not seats.has(index)))
}

// Returns the indexes of up to `size` observations, each as unlike those before it as possible, so
// that a thousand repeats of one measurement can't crowd out the one that crosses them. An idle
// instrument's readings are never among them.
pub fn panel(observations: [Observation], size: Size) -> List<Int> {
  most_varied(observations, active_indexes(observations), size, _ => 1.0)
}

// Rough readings of distant landmarks can take all of a panel's `seats`, and starts that far apart
// miss a narrow fit among close ones. So this returns a small panel for each of the most precise
// instruments that are crowded out, where the plain observations count as one.
pub fn own_panels(observations: [Observation], seats: [Int]) -> List<List<Int>> {
  if not has_active_instrument(observations) { return [] }

  var panels = active_indexes(observations)
    .sorted_by(index => observations[index].sigma)
    .group_by(index => observations[index].instrument?.id)
    .map((_, own) => most_varied(observations, own, own_panel_size, given => given.sigma.powi(-2)))
    .filter(own => not own.all(index => seats.has(index)))
    .filter(own => distinct_landmarks(picked(observations, own)).size > 1)
  panels.sort_by(own => least_blur(picked(observations, own)))
  panels.truncate(most_own_panels)
  panels
}

// Returns the least expected error, as a length, for a position among these observations'
// landmarks.
fn least_blur(few: [Observation]) -> F64 {
  span = scene_span(few)
  blurs = few.map(given => {
    if given.quantity is :range(_) { given.sigma } else { given.sigma.to_radians() * span }
  })

  blurs.min() else panic("a panel isn't empty")
}

pub fn picked(observations: [Observation], indexes: [Int]) -> List<Observation> {
  indexes.map(index => observations[index])
}

fn active_indexes(observations: [Observation]) -> List<Int> {
  idle = idle_instruments(observations)
  List
    .filled_by(observations.size, index => index)
    .filter(index => not observations[index].is_among(idle))
}

// Picks up to `size` of these indexes. After the first, each has the most weighted separation from
// those before it.
fn most_varied(
  observations: [Observation],
  indexes: [Int],
  size: Size,
  weight: fn(Observation) -> F64,
) -> List<Int> {
  var novelty = indexes.map(_ => F64.infinity())
  var members = List<Int>()
  for _ in 0..min(size, indexes.size) {
    newest = novelty.find_max_by(amount => amount) else panic("there's an observation left to pick")
    members.push(indexes[newest])
    measured = observations[indexes[newest]].quantity
    for rank, index in indexes {
      given = observations[index]
      novelty[rank] = min(novelty[rank], separation(given.quantity, measured) * weight(given))
    }

    novelty[newest] = -1.0
  }

  members
}
