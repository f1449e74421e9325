// The offset that suits each instrument best at a given position. It's a weighted mean, so a fit
// only has to search the plane, however many instruments there are.

import ./observation { Instrument, Observation }
import ./plane { Point, Vector, distance, shortest_turn }

// `by_id` has each instrument that has a reading, in the order of their first ones.
pub data Offsets { position: Point, by_id: Map<Int, FittedOffset> }

// An offset is kept as its `excess` over the base's residual, and each reading is compared with the
// base directly. Otherwise a large offset, or a distant position, would round their gaps away.
pub data FittedOffset {
  instrument: Instrument,
  is_turn: Bool,
  base: Base,
  excess: F64 = 0.0,
  gradient_excess: Vector = Vector { x: 0.0, y: 0.0 },
  weight: F64 = 0.0,  // One over its variance, if the position were exact.
}

// An instrument's most precise reading. An offset's sigma counts as a reading of 0, which is the
// same everywhere, and `reading` is none if that's the one.
pub data Base { reading: Observation?, sigma: F64, residual: F64, gradient: Vector }

pub fn Offsets.at(observations: [Observation], position: Point) -> Offsets {
  // Claims about chi-square call this, so it has to be known to return.
  claim never panics
  claim terminates

  claim identical(result.position, position)
  claim if observations.all(given => given.instrument is none) { result.by_id.is_empty() }

  var by_id = Map<Int, FittedOffset>()
  for given in observations {
    instrument = given.instrument else continue
    edit offset = by_id.get_or_insert_by(instrument.id, () => FittedOffset {
      instrument,
      is_turn: given.quantity is not :range(_),
      base: Base.of_zero(instrument.offset_sigma else F64.infinity()),
    })

    if given.sigma < offset.base.sigma { offset.base = Base.of(given, position) }
  }

  var offsets = Offsets { position, by_id }
  if offsets.by_id.is_empty() { return offsets }

  // Moving to the mean can change which way round is shorter, for a reading that's far from it.
  if offsets.move_to_means(observations) > 90.0 { _ = offsets.move_to_means(observations) }
  offsets
}

fn Base.of(reading: Observation, position: Point) -> Base {
  Base {
    reading,
    sigma: reading.sigma,
    residual: reading.residual(position),
    gradient: reading.quantity.gradient_at(position),
  }
}

fn Base.of_zero(sigma: F64) -> Base {
  Base { reading: none, sigma, residual: 0.0, gradient: Vector.zero() }
}

// Weighted sums over one instrument's readings.
data Sums { weight: F64, residual: F64, gradient: Vector }

// Moves each offset by the mean of what it leaves over. Returns the widest turn that was left over.
fn Offsets.move_to_means(edit self, observations: [Observation]) -> F64 {
  proved require are_all_in(observations, @by_id)

  claim never panics
  claim terminates
  claim are_all_in(observations, @by_id) and identical(@position, old @position)

  var widest = 0.0
  var all_sums = @by_id.map((_, offset) => {
    weight = if offset.instrument.offset_sigma is some(sigma) { 1.0 / sigma.powi(2) } else { 0.0 }
    if weight == 0.0 {
      return Sums { weight, residual: 0.0, gradient: Vector.zero() }
    }

    if offset.is_turn { widest = max(widest, offset.amount().abs()) }
    Sums { weight, residual: -offset.amount() * weight, gradient: -offset.gradient() * weight }
  })

  for given in observations {
    slot = @by_id.position(given.instrument?.id else continue) else panic("it has an offset")
    offset = @by_id.value_at(slot)
    residual = offset.residual(given, @position)
    if offset.is_turn { widest = max(widest, residual.abs()) }

    weight = 1.0 / given.sigma.powi(2)
    edit sums = all_sums[slot]
    sums.weight += weight
    sums.residual += residual * weight
    sums.gradient += offset.residual_gradient(given, @position) * weight
  }

  for slot, sums in all_sums {
    edit offset = @by_id.value_at(slot)
    offset.weight = sums.weight
    offset.excess += sums.residual / sums.weight
    offset.gradient_excess += sums.gradient / sums.weight
  }

  widest
}

// Returns what's left of an observation's residual once any offset is taken off. An instrument with
// no readings in the fit has an offset of 0.
pub fn Offsets.residual(self, given: Observation) -> F64 {
  claim if given.instrument is none { identical(result, given.residual(@position)) }

  if @of(given) is some(offset) {
    offset.residual(given, @position)
  } else {
    given.residual(@position)
  }
}

// Returns how fast that residual falls as the position moves, and the offset with it.
pub fn Offsets.gradient(self, given: Observation) -> Vector {
  offset = @of(given) else return given.quantity.gradient_at(@position)
  offset.residual_gradient(given, @position)
}

// Returns the most that each offset changes, by its instrument's id, if it's fitted to the same
// observations at one of these other places.
pub fn Offsets.drifts(self, observations: [Observation], places: [Point]) -> Map<Int, F64> {
  var widest = Map.of(@by_id.keys(), id => (id, 0.0))
  for place in places {
    for id, there in Offsets.at(observations, place).by_id {
      change = there.amount() - @by_id[id].amount()
      widest[id] =
        max(widest[id], (if there.is_turn { shortest_turn(change) } else { change }).abs())
    }
  }

  widest
}

fn Offsets.of(self, given: Observation) -> read FittedOffset? {
  @by_id.get(try given.instrument?.id)
}

// Returns the offset as a length, or in degrees from -180 to 180.
pub fn FittedOffset.amount(self) -> F64 {
  if @is_turn { shortest_turn(@base.residual + @excess) } else { @base.residual + @excess }
}

// Returns how fast the offset falls as the position moves.
pub fn FittedOffset.gradient(self) -> Vector { @base.gradient + @gradient_excess }

fn FittedOffset.residual(self, given: Observation, position: Point) -> F64 {
  if @is_turn {
    return shortest_turn(given.residual(position) - @base.residual - @excess)
  }

  base = @base.reading else return given.residual(position) - @excess
  farther = extra_distance(position, given.quantity.landmark(), base.quantity.landmark())
  given.value - base.value - farther - @excess
}

fn FittedOffset.residual_gradient(self, given: Observation, position: Point) -> Vector {
  // These cancel even on their landmark, where neither is finite.
  if @base.reading is some(base) and base.quantity.has_same_landmarks(given.quantity) {
    return -@gradient_excess
  }

  given.quantity.gradient_at(position) - @base.gradient - @gradient_excess
}

// Returns how much farther `a` is than `b`, and keeps its digits however far they both are.
fn extra_distance(from: Point, a: Point, b: Point) -> F64 {
  if a == b { return 0.0 }
  (a - b).dot((a - from) + (b - from)) / (distance(from, a) + distance(from, b))
}

spec fn are_all_in(observations: [Observation], by_id: Map<Int, FittedOffset>) -> Bool {
  every given in observations {
    if given.instrument is some(instrument) { by_id.has(instrument.id) }
  }
}
