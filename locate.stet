// Locates a point from distances, directions and angles to known landmarks.
//
// On the plane, x runs east and y runs north, in any one unit of length. Bearings are degrees
// clockwise from north. Each `sigma` is an expected error, as one standard deviation in the unit of
// its measurement. A range's can grow with its length, if it's given a rate by `with_rate`.

pub module

import ./core/ellipse
import ./core/fit { misfit }
import ./core/instruments { instruments }
import ./core/judge
import ./core/observation
import ./core/offset { Offsets }
import ./core/plane
import ./core/search

pub type Point = plane.Point
pub type Quantity = observation.Quantity
pub type Instrument = observation.Instrument
pub type Observation = observation.Observation
pub type Flaw = observation.Flaw
pub type Ellipse = ellipse.Ellipse
pub type Probability = F64 where 0.0 < it < 1.0

pub data Options {
  // How often an ellipse should hold the true position. It changes nothing else.
  confidence: Probability = 0.95,
  // How often sound observations may be taken for a conflict, just by chance.
  false_alarm_rate: Probability = 0.001,
}

// `used` and `rejected` are indexes of observations, in order. Each is in exactly one of them.
pub data Report { verdict: Verdict, used: List<Int>, rejected: List<Int> }

// A list of fixes has the best first.
pub type Verdict =
  // One position fits the observations that were used.
  | unique(Fix)
  // Several positions fit them, such as a pair of mirror images.
  | ambiguous(List<Fix>)
  // The observations conflict, and more than one of them could be to blame, so none is rejected.
  // Each fix says which one it leaves out.
  | disputed(List<Fix>)
  // The observations conflict, and dropping one doesn't settle where the position is.
  | conflicting
  // There are too few independent observations.
  | underdetermined

// A plausible position.
pub data Fix {
  position: Point,
  ellipse: Ellipse,
  residuals: List<Residual>,  // Every observation has one, at its own index, even if it's left out.
  left_out: Int?,  // The index of the observation that this fit does without, if there is one.
  // The sum of the other residuals' squared `sigmas`, and of (amount / offset_sigma)² for each
  // offset that has an `offset_sigma`.
  chi_square: F64,
  offsets: List<Offset> = [],  // Every instrument has one, in the order of their first readings.
}

// What was measured, less any offset and what would be measured at the fix. `amount` is a length or
// degrees, and `sigmas` is that divided by the expected error.
pub data Residual { amount: F64, sigmas: F64 }

// What an instrument adds to every reading. `amount` is a length, or degrees from -180 to 180.
// `sigma` is its standard deviation, which allows for the doubt in the position.
pub data Offset { instrument: Instrument, amount: F64, sigma: F64 }

pub data InvalidObservation { index: Int, flaw: Flaw }

InvalidObservation is Shown {
  fn text(self) -> Text { "observation {@index} {@flaw.description}" }
}

pub fn point(x: F64, y: F64) -> Point { Point { x, y } }

// The distance to a landmark, as from a tape or a beacon.
pub fn range(landmark: Point, distance: F64, sigma: F64) -> Observation {
  Observation { quantity: :range(landmark), value: distance, sigma }
}

// A compass sighting of a landmark, taken at the unknown point.
pub fn bearing_to(landmark: Point, degrees: F64, sigma: F64) -> Observation {
  Observation { quantity: :bearing_to(landmark), value: degrees, sigma }
}

// A compass sighting of the unknown point, taken at a landmark.
pub fn bearing_from(landmark: Point, degrees: F64, sigma: F64) -> Observation {
  Observation { quantity: :bearing_from(landmark), value: degrees, sigma }
}

// The clockwise turn from one landmark to another, taken at the unknown point.
pub fn angle(from: Point, to: Point, degrees: F64, sigma: F64) -> Observation {
  Observation { quantity: :angle(from, to), value: degrees, sigma }
}

// An instrument that's out by the same amount in every reading. `offset_sigma` is that amount's
// standard deviation around 0, or none if it's wholly unknown. Give each instrument its own `id`,
// and mark its readings with `made_with`.
pub fn instrument(id: Int, offset_sigma: F64?) -> Instrument { Instrument { id, offset_sigma } }

// Finds the positions that the observations allow. It fails at the first one that has a flaw.
pub fn solve(observations: [Observation], options: Options = Options {}) -> Report
    fails InvalidObservation {
  // Only a flaw is refused, and the refusal names it.
  claim fails == any index in 0..observations.size { flaw_at(observations, index) is not none }
  claim if fails InvalidObservation { index, flaw } { flaw_at(observations, index) == flaw }

  // Every expected error that's accepted is within its limits.
  claim if succeeds {
    observations.all(given => observation.has_sound_error(given))
  }

  // Every observation is listed exactly once, and nothing else is.
  claim if succeeds {
    every index in 0..observations.size { result.used.has(index) != result.rejected.has(index) }
  }

  claim if succeeds { result.used.size + result.rejected.size == observations.size }

  // At most one is rejected, and only in exchange for a position.
  claim if succeeds { result.rejected.size <= min(1, result.verdict.fixes().size) }

  // Outside a dispute, a fix leaves out an observation exactly when it's listed as rejected.
  claim if succeeds and result.verdict is not :disputed(_) {
    every fix in result.verdict.fixes() { fix.left_out == result.rejected.first() }
  }

  // A dispute rejects nothing. Each of its fixes blames an observation, and they don't all agree.
  claim if succeeds and result.verdict is :disputed(fixes) {
    result.rejected.is_empty() and is_dispute(fixes)
  }

  // From here on, each observation's sigma is its whole expected error.
  spec by_hand = observation.worked_by_hand(observations)

  // A rate has no other say in the verdict, its ellipses or its offsets.
  claim if succeeds { identical(result.verdict, verdict_on(by_hand, options)) }

  // Every fix passed the chi-square test, for the number of observations that it uses, or is within
  // the margin of a place where those observations do.
  claim if succeeds {
    every fix in result.verdict.fixes() {
      judge.is_plausible(fix.chi_square, by_hand, fix.left_out, options.false_alarm_rate)
    }
  }

  // That chi-square is the misfit of just those observations, at the fix's position.
  claim if succeeds {
    every fix in result.verdict.fixes() {
      identical(fix.chi_square, misfit(judge.all_but(by_hand, fix.left_out), fix.position))
    }
  }

  // If the search finds a place where all of the observations agree, none of them is blamed.
  claim if succeeds
      and search.best_fits(by_hand, judge.margin_at(options.false_alarm_rate))
        .any(fit => judge.passes_test(fit.chi_square, by_hand, none, options.false_alarm_rate)) {
    result.rejected.is_empty() and result.verdict is not :disputed(_) | :conflicting
  }

  // The positions, their order and what they leave out are all decided without `confidence`.
  claim if succeeds {
    result.verdict.restates(judge.weigh(by_hand, options.false_alarm_rate))
  }

  // Every ellipse is drawn around its own fix.
  claim if succeeds {
    every fix in result.verdict.fixes() { identical(fix.ellipse.center, fix.position) }
  }

  // At every fix, each observation's residual is at its own index.
  claim if succeeds {
    every fix in result.verdict.fixes() { has_residuals_of(fix, by_hand) }
  }

  // The offsets that a fix gives are the ones that were taken off its residuals.
  claim if succeeds {
    every fix in result.verdict.fixes() { has_offsets_of(fix, by_hand) }
  }

  claim if succeeds and result.verdict is :ambiguous(fixes) | :disputed(fixes) { fixes.size >= 2 }
  claim if succeeds and observations.size < 2 { result.verdict is :underdetermined }

  refuse_flaws(observations)
  verdict = verdict_on(observation.with_rates_applied(observations), options)
  culprit = verdict.culprit()
  Report {
    verdict,
    used: indexes_except(observations.size, culprit),
    rejected: if culprit is some(index) { [index] } else { [] },
  }
}

fn refuse_flaws(observations: [Observation]) fails InvalidObservation {
  claim fails == any index in 0..observations.size { flaw_at(observations, index) is not none }
  claim if fails InvalidObservation { index, flaw } { flaw_at(observations, index) == flaw }
  claim if succeeds {
    observations.all(given => observation.has_sound_error(given))
  }

  var first_readings = Map<Int, Observation>()
  for index, given in observations {
    invariant every earlier in 0..index { flaw_at(observations, earlier) is none }
    invariant every id: Int {
      identical(first_readings.get(id), first_reading(observations[..index], id))
    }

    invariant every earlier in 0..index { observation.has_sound_error(observations[earlier]) }
    invariant every id: Int {
      (first_readings.get(id)?.instrument?.offset_sigma else 0.0) >= 0.0
    }

    first = if given.instrument is some(instrument) {
      first_readings.get(instrument.id)
    } else {
      none
    }

    if given.flaw_after(first) is some(flaw) { fail InvalidObservation { index, flaw } }
    if first is none and given.instrument is some(instrument) {
      first_readings[instrument.id] = given
    }
  }
}

// Returns all of a verdict's positions, as for drawing them on a map.
pub fn Verdict.fixes(self) -> List<Fix> {
  match self {
    :unique(fix) => [fix]
    :ambiguous(fixes) | :disputed(fixes) => fixes
    :underdetermined | :conflicting => []
  }
}

// Returns the index of the observation that every fix leaves out, if there is one.
fn Verdict.culprit(self) -> Int? {
  match self {
    :unique(fix) => fix.left_out
    :ambiguous(fixes) => fixes[0].left_out
    :disputed(_) | :conflicting | :underdetermined => none
  }
}

fn indexes_except(count: Size, skipped: Int?) -> List<Int> {
  claim every index: Int {
    result.has(index) == (0 <= index < count and skipped != index)
  }

  claim result.size == if skipped is some(index) and 0 <= index < count { count - 1 } else { count }

  var indexes = List<Int>()
  for next in 0..count {
    if skipped != next { indexes.push(next) }
  }

  indexes
}

fn verdict_on(observations: [Observation], options: Options) -> Verdict {
  claim every fix in result.fixes() {
    if fix.left_out is some(index) { 0 <= index < observations.size }
  }

  claim every fix in result.fixes() { has_residuals_of(fix, observations) }
  claim every fix in result.fixes() { has_offsets_of(fix, observations) }
  claim every fix in result.fixes() {
    judge.is_plausible(fix.chi_square, observations, fix.left_out, options.false_alarm_rate)
  }

  claim if result is :disputed(fixes) { is_dispute(fixes) }
  claim if result is :ambiguous(fixes) | :disputed(fixes) { fixes.size >= 2 }
  claim if result is :ambiguous(fixes) { fixes.all(fix => fix.left_out == fixes[0].left_out) }
  claim if observations.size < 2 { result is :underdetermined }

  match judge.weigh(observations, options.false_alarm_rate) {
    :located(candidates) => {
      fixes = candidates.map(candidate => Fix.of(observations, candidate, options.confidence))
      if fixes is [only] { return :unique(only) }
      is_blame_settled = fixes.all(fix => fix.left_out == fixes[0].left_out)
      if is_blame_settled { :ambiguous(fixes) } else { :disputed(fixes) }
    }
    :underdetermined => :underdetermined
    :conflicting => :conflicting
  }
}

fn Fix.of(observations: [Observation], candidate: judge.Candidate, confidence: Probability) -> Fix {
  fit = candidate.fit
  used = judge.without(observations, candidate.left_out)
  offsets = Offsets.at(used, fit.position)
  sigmas_by_id = candidate.sigmas_by_id(used)
  Fix {
    position: fit.position,
    ellipse: candidate.ellipse_at(observations, confidence),
    residuals: observations.map(given => {
      amount = offsets.residual(given)
      Residual { amount, sigmas: amount / given.sigma }
    }),
    left_out: candidate.left_out,
    chi_square: fit.chi_square,
    offsets: instruments(observations)
      .map(instrument => Offset.of(instrument, offsets, sigmas_by_id)),
  }
}

fn Offset.of(instrument: Instrument, offsets: Offsets, sigmas_by_id: Map<Int, F64>) -> Offset {
  if offsets.by_id.get(instrument.id) is some(fitted) {
    return Offset { instrument, amount: fitted.amount(), sigma: sigmas_by_id[instrument.id] }
  }

  // Its only reading was left out.
  sigma =
    instrument.offset_sigma else panic("the only reading of an unknown offset is never left out")
  Offset { instrument, amount: 0.0, sigma }
}

spec fn flaw_at(observations: [Observation], index: Int) -> Flaw? {
  given = observations[index]
  instrument = given.instrument else return given.flaw_after(none)
  given.flaw_after(first_reading(observations[..index], instrument.id))
}

spec fn first_reading(observations: [Observation], id: Int) -> Observation? {
  last = observations.last() else return none
  if first_reading(observations[..observations.size - 1], id) is some(first) { return first }
  if last.instrument?.id == id { last } else { none }
}

spec fn Verdict.restates(self, finding: judge.Finding) -> Bool {
  match finding {
    :located(candidates) => @fixes().size == candidates.size and every index, fix in @fixes() {
      identical(fix.position, candidates[index].fit.position)
        and fix.left_out == candidates[index].left_out
    }
    :underdetermined => self is :underdetermined
    :conflicting => self is :conflicting
  }
}

spec fn has_residuals_of(fix: Fix, observations: [Observation]) -> Bool {
  offsets = Offsets.at(judge.all_but(observations, fix.left_out), fix.position)
  fix.residuals.size == observations.size and every index, given in observations {
    identical(fix.residuals[index].amount, offsets.residual(given))
      and (given.instrument is not none
        or identical(fix.residuals[index].amount, given.residual(fix.position)))
      and identical(fix.residuals[index].sigmas, fix.residuals[index].amount / given.sigma)
  }
}

spec fn has_offsets_of(fix: Fix, observations: [Observation]) -> Bool {
  offsets = Offsets.at(judge.all_but(observations, fix.left_out), fix.position)
  every given in fix.offsets {
    if offsets.by_id.get(given.instrument.id) is some(fitted) {
      identical(given.amount, fitted.amount())
    } else {
      given.amount == 0.0 and identical(given.instrument.offset_sigma, some(given.sigma))
    }
  }
}

spec fn is_dispute(fixes: [Fix]) -> Bool {
  fixes.all(fix => fix.left_out is not none) and fixes.any(fix => fix.left_out != fixes[0].left_out)
}
