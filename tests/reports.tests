// Helpers that the tests share, to ask what `solve` reports.

import ../core/scenes { are_at }
import ../locate { Fix, Observation, Offset, Options, Point, Report, solve }

pub fn positions(report: Report) -> List<Point> { report.verdict.fixes().map(fix => fix.position) }

// Whether any fix's ellipse holds the true position.
pub fn holds(report: Report, truth: Point) -> Bool {
  report.verdict.fixes().any(fix => fix.ellipse.contains(truth))
}

// Whether the observations were found to conflict, even if leaving one out then gave a position.
pub fn is_taken_for_conflict(report: Report) -> Bool {
  report.verdict is :conflicting or report.verdict.fixes().any(fix => fix.left_out is not none)
}

pub fn only_fix(observations: [Observation], options: Options = Options {}) -> Fix {
  :unique(fix) = solve(observations, options).verdict else panic("expected one position")
  fix
}

pub fn is_only_at(observations: [Observation], wanted: Point, tolerance: F64 = 1e-6) -> Bool {
  solve(observations).verdict is :unique(fix) and are_at([fix.position], [wanted], tolerance)
}

// There may be other positions too.
pub fn is_found_at(
  observations: [Observation],
  truth: Point,
  options: Options = Options {},
) -> Bool {
  positions(solve(observations, options)).any(position => are_at([position], [truth], 1e-3))
}

pub fn is_underdetermined(observations: [Observation], options: Options = Options {}) -> Bool {
  solve(observations, options).verdict is :underdetermined
}

// Returns the semi-axes, rounded to this many places.
pub fn axes(fix: Fix, places: Int) -> (F64, F64) {
  (fix.ellipse.semi_major.round_to(places), fix.ellipse.semi_minor.round_to(places))
}

pub fn amount_and_sigma(offset: Offset, places: Int) -> (F64, F64) {
  (offset.amount.round_to(places), offset.sigma.round_to(places))
}
