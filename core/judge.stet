// Decides which fits are plausible positions.

import ./chi_square { rise_at_confidence, tail_probability }
import ./fit { Fit }
import ./observation { Observation }
import ./search { best_fits, separation }
import ./uncertainty { Ellipse, error_ellipse, is_dependent, runs_off }

pub type Probability = F64 where 0.0 < it < 1.0

pub data Options {
  // How often an ellipse should hold the true position.
  confidence: Probability = 0.95,
  // How often sound observations may be taken for a conflict, just by chance.
  false_alarm_rate: Probability = 0.001,
}

// Returns the radius of an ellipse, in standard deviations.
fn Options.sigmas(self) -> F64 { rise_at_confidence(@confidence).sqrt() }

// Returns how much worse than the best fit another can be, in chi-square, and still be plausible.
fn Options.margin(self) -> F64 { -2.0 * @false_alarm_rate.ln() }

pub type Finding = located(List<Candidate>) | underdetermined | conflicting

pub data Candidate { fit: Fit, ellipse: Ellipse }

pub fn weigh(observations: [Observation], options: Options) -> Finding {
  if measure_one_thing(observations) { return :underdetermined }

  fits = best_fits(observations, options.margin())
  plausible = fits.filter(fit => is_consistent(fit, observations.size, options))
  if plausible.is_empty() { return :conflicting }

  candidates = pin_down(observations, plausible, options)
  if candidates.is_empty() { :underdetermined } else { :located(candidates) }
}

fn measure_one_thing(observations: [Observation]) -> Bool {
  observations.size < 2
    or observations.all(other => separation(observations[0].quantity, other.quantity) == 0.0)
}

// Whether the expected errors of `count` observations can explain what's left over at a fit.
fn is_consistent(fit: Fit, count: Size, options: Options) -> Bool {
  // The position uses up two degrees of freedom, but two curves that miss still have a gap to
  // explain.
  tail_probability(fit.chi_square, max(count - 2, 1)) >= options.false_alarm_rate
}

// Returns the fits that are definite positions. None is, if a whole line or circle fits too.
fn pin_down(observations: [Observation], fits: [Fit], options: Options) -> List<Candidate> {
  sigmas = options.sigmas()
  if fits.any(fit => is_dependent(observations, fit, sigmas)) { return [] }
  fits
    .filter(fit => not runs_off(observations, fit, sigmas))
    .map(fit => Candidate { fit, ellipse: error_ellipse(observations, fit, sigmas) })
}
