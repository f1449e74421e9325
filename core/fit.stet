// Weighted least squares: moves a position downhill to where it fits the observations best. At
// every position, each instrument has the offset that suits it there.

import ./layout { scene_span }
import ./observation { Observation }
import ./offset { FittedOffset, Offsets }
import ./plane { Point, Vector }

// Most fits take under ten steps. One that's sliding off to infinity might never finish.
const most_steps = 200

// A fit is finished when a step could only gain about as much as rounding does.
const least_gain = 1e-14

// A position, and the shape of chi-square near it if each observation is taken to be linear. Along
// these two perpendicular axes the normal equations are independent, so no matrix has to be
// inverted, and a weak axis keeps its digits beside a far stronger one.
pub data Fit { position: Point, chi_square: F64, steep: Axis, shallow: Axis }

// Moving by t in this direction adds `stiffness * t² - 2 * pull * t` to chi-square.
pub data Axis { direction: Vector, stiffness: F64, pull: F64 }

// Returns how much chi-square rises from a fit to the valley's floor one `step` from it. The
// valley may curve, so its floor is looked for to either side.
pub fn Fit.rise_at(self, observations: [Observation], step: Vector) -> F64 {
  sideways = step.perpendicular().normalize_or_zero()
  var position = @position + step
  var lowest = chi_square_at(observations, position)
  for _ in 0..4 {
    position += sideways
      * Axis.of(rows_at(observations, position), sideways).best_step(step.length())
    lowest = lowest.min_ignoring_nan(chi_square_at(observations, position))
  }

  lowest - @chi_square
}

// The part in the fit of one observation, or one offset's sigma, in units of its expected error.
data Row { gradient: Vector, residual: F64 }

// Returns the sum of the squared residuals, and of the offsets that have sigmas, each in units of
// its expected error.
pub fn chi_square_at(observations: [Observation], position: Point) -> F64 {
  offsets = Offsets.at(observations, position)
  var total = 0.0
  for observation in observations {
    total += (offsets.residual(observation) / observation.sigma).powi(2)
  }

  for _, offset in offsets.by_id { total += Row.of_offset(offset).residual.powi(2) }

  total
}

// Returns the best fit that's downhill from `start`, or none if `start` is on a sighted landmark.
pub fn refine(observations: [Observation], start: Point) -> Fit? {
  claim if result is some(fit) { fit.is_scored_by(observations) }

  refine_in(observations, scene_span(observations), start)
}

// The same, for a caller that has many starts and has worked out the scene's span once.
pub fn refine_in(observations: [Observation], span: F64, start: Point) -> Fit? {
  claim if result is some(fit) { fit.is_scored_by(observations) }

  // These are Gauss-Newton steps, each kept to a distance at which the last ones proved reliable.
  var here = try Fit.at(observations, start)
  var reach = span
  for _ in 0..most_steps {
    across = here.steep.best_step(reach)
    along = here.shallow.best_step(reach)
    promised = here.steep.gain(across) + here.shallow.gain(along)
    if promised <= least_gain * (1.0 + here.chi_square) { break }

    goal = here.chi_square - promised / 4.0
    target = here.position + here.steep.direction * across + here.shallow.direction * along
    stride = max(across.abs(), along.abs())
    reach = stride / 4.0
    if step_to(observations, target, goal, stride) is some(there) {
      if there.chi_square <= goal { reach = stride * 2.0 }
      if there.chi_square < here.chi_square { here = there }
    }
  }

  here
}

// A straight step along a narrow, curved valley climbs its wall, as when a tape is combined with a
// compass. So a step that misses its goal drops back to the floor before it's judged.
fn step_to(observations: [Observation], target: Point, goal: F64, reach: F64) -> Fit? {
  claim if result is some(fit) { fit.is_scored_by(observations) }

  there = try Fit.at(observations, target)
  if there.chi_square <= goal { return there }
  Fit.at(observations, target + there.steep.direction * there.steep.best_step(reach))
}

// Returns the floor of the valley that `start` is in, by steps across it of at most `reach`.
pub fn floor_near(observations: [Observation], start: Point, reach: F64) -> Fit? {
  var here = try Fit.at(observations, start), limit = reach
  for _ in 0..8 {
    step = here.steep.best_step(limit)
    if here.steep.gain(step) < 1e-3 { break }
    if Fit.at(observations, here.position + here.steep.direction * step) is some(there)
        and there.chi_square < here.chi_square {
      here = there
      limit /= 2.0
    } else {
      limit = step.abs() / 4.0
    }
  }

  here
}

// A fit spends its time here, so plain observations make no pass to look for offsets.
fn rows_at(observations: [Observation], position: Point) -> List<Row> {
  claim are_rows_of(result, observations, Offsets.at(observations, position))

  var rows = List<Row>()
  rows.reserve(observations.size)
  for done, observation in observations {
    invariant rows.size == done and every index in 0..done {
      observations[index].instrument is none
        and identical(
          rows[index].residual,
          observations[index].residual(position) / observations[index].sigma,
        )
    }

    if observation.instrument is not none {
      return rows_with(observations, Offsets.at(observations, position))
    }

    rows.push(Row {
      gradient: observation.quantity.gradient_at(position) / observation.sigma,
      residual: observation.residual(position) / observation.sigma,
    })
  }

  rows
}

fn rows_with(observations: [Observation], offsets: Offsets) -> List<Row> {
  claim are_rows_of(result, observations, offsets)

  observations.map(observation => Row {
    gradient: offsets.gradient(observation) / observation.sigma,
    residual: offsets.residual(observation) / observation.sigma,
  }) + List.filled_by(offsets.by_id.size, slot => Row.of_offset(offsets.by_id.value_at(slot)))
}

// An offset that's unknown costs nothing.
fn Row.of_offset(offset: FittedOffset) -> Row {
  sigma = offset.instrument.offset_sigma else return Row { gradient: Vector.zero(), residual: 0.0 }
  Row { gradient: offset.gradient() / sigma, residual: offset.amount() / sigma }
}

fn Fit.at(observations: [Observation], position: Point) -> Fit? {
  claim if result is some(fit) { fit.is_scored_by(observations) }

  rows = rows_at(observations, position)
  var xx = 0.0, xy = 0.0, yy = 0.0, chi_square = 0.0
  for done, row in rows {
    invariant identical(chi_square, sum_of_squares(rows.map(each => each.residual)[..done]))

    xx += row.gradient.x * row.gradient.x
    xy += row.gradient.x * row.gradient.y
    yy += row.gradient.y * row.gradient.y
    chi_square += row.residual.powi(2)
  }

  if not (xx + yy + chi_square).is_finite() { return none }
  tilt = (2.0 * xy).atan2(xx - yy) / 2.0
  steepest = Vector { x: tilt.cos(), y: tilt.sin() }
  Fit {
    position,
    chi_square,
    steep: Axis.of(rows, steepest),
    shallow: Axis.of(rows, steepest.perpendicular()),
  }
}

fn Axis.of(rows: [Row], direction: Vector) -> Axis {
  var stiffness = 0.0, pull = 0.0
  for row in rows {
    slope = row.gradient.dot(direction)
    stiffness += slope * slope
    pull += slope * row.residual
  }

  Axis { direction, stiffness, pull }
}

fn Axis.best_step(self, reach: F64) -> F64 {
  if @stiffness == 0.0 { 0.0 } else { min(@pull.abs() / @stiffness, reach).copysign(@pull) }
}

fn Axis.gain(self, step: F64) -> F64 { step * (2.0 * @pull - @stiffness * step) }

// Whether a fit's chi-square is that of these observations, at its own position.
pub spec fn Fit.is_scored_by(self, observations: [Observation]) -> Bool {
  identical(@chi_square, misfit(observations, @position))
}

// Chi-square, as claims state it.
pub spec fn misfit(observations: [Observation], position: Point) -> F64 {
  opaque
  sum_of_squares(errors(observations, Offsets.at(observations, position)))
}

// Each residual, and then each offset, in units of its expected error.
spec fn errors(observations: [Observation], offsets: Offsets) -> [F64] {
  observations.map(given => offsets.residual(given) / given.sigma)
    + range_list(0, offsets.by_id.size).map(slot => {
      offset = offsets.by_id.value_at(slot)
      if offset.instrument.offset_sigma is some(sigma) { offset.amount() / sigma } else { 0.0 }
    })
}

spec fn are_rows_of(rows: [Row], observations: [Observation], offsets: Offsets) -> Bool {
  identical(rows.map(row => row.residual), errors(observations, offsets))
}

// Floats round, so the order of the sum is part of it.
spec fn sum_of_squares(numbers: [F64]) -> F64 {
  last = numbers.last() else return 0.0
  sum_of_squares(numbers[..numbers.size - 1]) + last.powi(2)
}
