// Decides which fits are plausible positions, and whether an observation has to be dropped.

import ./chi_square { rise_at_confidence, tail_probability }
import ./ellipse { Ellipse, error_ellipse, horizon }
import ./far_fits { is_at_infinity, runs_off }
import ./fit { Fit, misfit }
import ./independence { is_dependent, measure_one_thing }
import ./observation { Observation }
import ./offset_error { offset_sigmas }
import ./panel { on_any_panel, usual_panel_size }
import ./plane { Point }
import ./search { best_fits, best_fits_from }

// Fits are judged by their 95% regions, whatever size of ellipse the caller wants drawn. This is
// the radius of one, in standard deviations.
const judging_radius = rise_at_confidence(0.95).sqrt()

// Two suspects tie if dropping them leaves chi-squares that are this close.
const tie_width = 0.01

// Returns how much worse than the best fit another can be, in chi-square, and still be plausible.
pub fn margin_at(false_alarm_rate: F64) -> F64 { -2.0 * false_alarm_rate.ln() }

pub type Finding = located(List<Candidate>) | underdetermined | conflicting

// `left_out` is the index of the observation that the fit had to do without, if there is one.
// `ellipse` is the one that it's judged by.
pub data Candidate { fit: Fit, ellipse: Ellipse, left_out: Int? }

// Returns the ellipse that should hold the true position with this probability.
pub fn Candidate.ellipse_at(self, observations: [Observation], confidence: F64) -> Ellipse {
  region_radius = rise_at_confidence(confidence).sqrt()
  if region_radius == judging_radius { return @ellipse }
  used = without(observations, @left_out)
  error_ellipse(used, @fit, region_radius) else horizon(used, @fit, region_radius)
}

// Returns the standard deviation of each offset that was fitted here, to the observations in
// `used`.
pub fn Candidate.sigmas_by_id(self, used: [Observation]) -> Map<Int, F64> {
  offset_sigmas(used, @fit, @ellipse, judging_radius)
}

// A fit that hasn't yet been found to be a position.
data Trial { fit: Fit, left_out: Int? }

pub fn weigh(
  observations: [Observation],
  false_alarm_rate: F64,
  panel_size: Size = usual_panel_size,
) -> Finding {
  claim if observations.size < 2 { result is :underdetermined }
  claim if result is :located(candidates) {
    not candidates.is_empty()
      and candidates.all(found => can_leave_out(observations, found.left_out))
  }

  // Either every candidate leaves something out, or none does.
  claim if result is :located(candidates) {
    candidates.all(found => found.left_out is none)
      or candidates.all(found => found.left_out is not none)
  }

  claim if result is :located(candidates) {
    candidates.all(
      found => is_plausible(found.fit.chi_square, observations, found.left_out, false_alarm_rate)
    )
  }

  claim if result is :located(candidates) {
    candidates.all(found => found.fit.is_scored_by(all_but(observations, found.left_out)))
  }

  claim if result is :located(candidates) {
    candidates.all(found => identical(found.ellipse.center, found.fit.position))
  }

  // If the search finds a place where all of the observations agree, none of them is blamed.
  claim if best_fits(observations, margin_at(false_alarm_rate), panel_size)
      .any(fit => passes_test(fit.chi_square, observations, none, false_alarm_rate)) {
    match result {
      :located(candidates) => candidates.all(found => found.left_out is none)
      :underdetermined => true
      :conflicting => false
    }
  }

  if observations.size < 2 or measure_one_thing(observations) { return :underdetermined }

  // The fits are all within the margin of the best, so once one passes, the others don't have to.
  margin = margin_at(false_alarm_rate)
  fits = best_fits(observations, margin, panel_size)
  if fits.any(fit => is_consistent(fit, observations, false_alarm_rate)) {
    candidates = pin_down(observations, fits.map(fit => Trial { fit, left_out: none }))
    if candidates.is_empty() { :underdetermined } else { :located(candidates) }
  } else {
    trials = drop_each_in_turn(observations, fits, false_alarm_rate, panel_size)
    best = trials.first() else return :conflicting
    candidates = without_lesser_suspects(
      pin_down(observations, trials),
      left_out_within(trials, tie_width),
      best.fit.chi_square + margin,
    )
    if candidates.is_empty() { :conflicting } else { :located(candidates) }
  }
}

// Whether the expected errors of the observations can explain what's left over at a fit.
fn is_consistent(fit: Fit, observations: [Observation], false_alarm_rate: F64) -> Bool {
  // A position uses up two degrees of freedom, and each unknown offset another, but two curves that
  // miss still leave a gap to explain.
  unknown_offsets = count_unknown_offsets(observations)
  tail_probability(fit.chi_square, max(observations.size - 2 - unknown_offsets, 1))
    >= false_alarm_rate
}

fn count_unknown_offsets(observations: [Observation]) -> Size {
  claim result == unknown_offsets_in(observations)

  var ids = Set<Int>()
  for done, given in observations {
    invariant ids.size == unknown_offsets_in(observations[..done])
    invariant every id: Int {
      ids.has(id) == observations[..done].any(other => other.unknown_offset() == id)
    }

    if given.unknown_offset() is some(id) { ids.add(id) }
  }

  ids.size
}

// Returns the fits that leave out a suspect, best first. An observation is a suspect if the others
// agree without it, and their best fit rivals the best of all. `compromises` are the best fits to
// all of the observations.
fn drop_each_in_turn(
  observations: [Observation],
  compromises: [Fit],
  false_alarm_rate: F64,
  panel_size: Size,
) -> List<Trial> {
  require observations.size >= 2

  claim result.all(trial => can_leave_out(observations, trial.left_out))
  claim result.all(trial => trial.left_out is not none)
  claim result.all(trial => trial.fit.is_scored_by(all_but(observations, trial.left_out)))
  claim result.all(
    trial => is_plausible(trial.fit.chi_square, observations, trial.left_out, false_alarm_rate)
  )

  // If the culprit isn't on a panel, there's no need for a new search. The answer is near where
  // the panels alone put it, or if the blunder is slight, near the compromise.
  margin = margin_at(false_alarm_rate)
  members = on_any_panel(observations, panel_size)
  panel_fits = best_fits(members.map(index => observations[index]), margin, panel_size)
  leads = (panel_fits + compromises).map(fit => fit.position)

  var trials = List<Trial>(), least_failing = F64.infinity()
  for index in 0..observations.size {
    invariant trials.all(trial => can_leave_out(observations, trial.left_out))
    invariant trials.all(trial => trial.left_out is not none)
    invariant trials.all(trial => trial.fit.is_scored_by(all_but(observations, trial.left_out)))
    invariant trials.all(
      trial => is_plausible(trial.fit.chi_square, observations, trial.left_out, false_alarm_rate)
    )

    if is_lone(observations, index) { continue }
    rest = without(observations, index)
    fits = if members.has(index) {
      best_fits(rest, margin, panel_size)
    } else {
      best_fits_from(rest, leads, margin)
    }

    if fits.any(fit => is_consistent(fit, rest, false_alarm_rate)) {
      trials += fits.map(fit => Trial { fit, left_out: index })
    } else if fits.first() is some(fit) {
      least_failing = min(least_failing, fit.chi_square)
    }
  }

  trials.sort_by(trial => trial.fit.chi_square)
  best = trials.first() else return []

  // A choice that just fails the test can have no fix. But if it ties with the only one that
  // passes, that one mustn't be rejected.
  is_only_choice = trials.all(trial => trial.left_out == best.left_out)
  if is_only_choice and least_failing <= best.fit.chi_square + tie_width { return [] }

  suspects = left_out_within(trials, margin)
  trials.filter(trial => suspects.has(trial.left_out))
}

// The only reading of an unknown offset always fits, so it's never a suspect.
fn is_lone(observations: [Observation], index: Int) -> Bool {
  id = observations[index].unknown_offset() else return false
  observations.count(other => other.unknown_offset() == id) == 1
}

// Returns what's left out by each trial whose chi-square is within `excess` of the least.
fn left_out_within(best_first: [Trial], excess: F64) -> List<Int?> {
  best_first
    .filter(trial => trial.fit.chi_square <= best_first[0].fit.chi_square + excess)
    .map(trial => trial.left_out)
}

// Returns the trials that are positions. None is, if a whole line or circle fits too, or if some
// choice of what to leave out only has fits that run off. Beside a bounded fit, one that runs off
// is kept, so that the other can't pass for unique. `trials` has the best first.
fn pin_down(observations: [Observation], trials: [Trial]) -> List<Candidate> {
  claim result.all(
    found => trials.any(
      trial => trial.left_out == found.left_out and identical(trial.fit, found.fit)
    )
  )

  claim result.all(found => identical(found.ellipse.center, found.fit.position))

  var candidates = List<Candidate>(), bounded_choices = List<Int?>()
  for trial in trials {
    Trial { fit, left_out } = trial
    used = without(observations, left_out)
    if is_at_infinity(used, fit) { continue }
    if measure_one_thing(used) { return [] }
    best = trials.first_where(other => other.left_out == left_out) else panic("this trial is one")
    if is_dependent(used, fit, best.fit, judging_radius) { return [] }
    if not runs_off(used, fit, judging_radius) { bounded_choices.push(left_out) }
    ellipse = error_ellipse(used, fit, judging_radius) else return []
    candidates.push(Candidate { fit, ellipse, left_out })
  }

  if trials.all(trial => bounded_choices.has(trial.left_out)) { candidates } else { [] }
}

// Dropping almost anything resolves a slight conflict. A worse choice of what to drop is only worth
// reporting if it leads somewhere else, with a chi-square of at most `limit`. The prime suspects
// are the best and any that tie with it, and they keep all of their candidates.
fn without_lesser_suspects(
  best_first: [Candidate],
  prime_suspects: [Int?],
  limit: F64,
) -> List<Candidate> {
  claim result.all(found => best_first.any(given => identical(given, found)))

  var kept = List<Candidate>()
  for candidate in best_first {
    is_covered = kept.any(better => {
      better.left_out != candidate.left_out and better.agrees_with(candidate)
    })

    // A suspect that's reported keeps its mirror image, even past the limit.
    is_rival =
      candidate.fit.chi_square <= limit or kept.any(better => better.left_out == candidate.left_out)
    if prime_suspects.has(candidate.left_out) or (is_rival and not is_covered) {
      kept.push(candidate)
    }
  }

  kept
}

// It has to go both ways, or dropping a vital observation would give an ellipse so large that it
// hid the other suspects.
fn Candidate.agrees_with(self, other: Candidate) -> Bool {
  @ellipse.contains(other.fit.position) and other.ellipse.contains(@fit.position)
}

pub fn without(observations: [Observation], left_out: Int?) -> List<Observation> {
  claim identical(result, all_but(observations, left_out))

  var rest = copy observations
  if left_out is some(index) { _ = rest.remove(index) }
  rest
}

spec fn can_leave_out(observations: [Observation], left_out: Int?) -> Bool {
  if left_out is some(index) { 0 <= index < observations.size } else { true }
}

// Whether a fit to these observations, less any that's left out, passes the chi-square test.
pub spec fn passes_test(
  chi_square: F64,
  observations: [Observation],
  left_out: Int?,
  false_alarm_rate: F64,
) -> Bool {
  opaque
  used = all_but(observations, left_out)
  spare = used.size - 2 - unknown_offsets_in(used)
  tail_probability(chi_square, if spare < 1 { 1 } else { spare }) >= false_alarm_rate
}

// Each unknown offset is counted at its instrument's first reading.
spec fn unknown_offsets_in(observations: [Observation]) -> Int {
  last = observations.last() else return 0
  earlier = observations[..observations.size - 1]
  is_new = last.instrument is some(instrument)
    and instrument.offset_sigma is none
    and not earlier.any(other => other.unknown_offset() == instrument.id)
  unknown_offsets_in(earlier) + if is_new { 1 } else { 0 }
}

// Whether a fit passes that test, or is within the margin of a place where the same observations
// do.
pub spec fn is_plausible(
  chi_square: F64,
  observations: [Observation],
  left_out: Int?,
  false_alarm_rate: F64,
) -> Bool {
  opaque
  passes_test(chi_square, observations, left_out, false_alarm_rate) or any place: Point {
    least = misfit(all_but(observations, left_out), place)
    passes_test(least, observations, left_out, false_alarm_rate)
      and chi_square <= least + -2.0 * false_alarm_rate.ln()
  }
}

pub spec fn all_but(observations: [Observation], left_out: Int?) -> [Observation] {
  if left_out is some(index) and 0 <= index < observations.size {
    observations[..index] + observations[index + 1..]
  } else {
    observations
  }
}
