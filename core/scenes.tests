// Helpers that the tests share, to make scenes and to check them by formulas of their own.

import random { Rng }
import ./fit { Fit, refine }
import ./observation { Instrument, Observation, Quantity }
import ./plane { Point }

pub const origin = Point { x: 0.0, y: 0.0 }

pub fn at(x: F64, y: F64) -> Point { Point { x, y } }

pub fn observed(quantity: Quantity, value: F64, sigma: F64 = 0.1) -> Observation {
  Observation { quantity, value, sigma }
}

// Returns what a perfect instrument would read at `position`.
pub fn exact(quantity: Quantity, position: Point, sigma: F64 = 0.1) -> Observation {
  observed(quantity, true_value(quantity, position), sigma)
}

// Each row is a landmark's x and y, and what was read. With no instrument, the ranges are plain.
pub fn ranges(instrument: Instrument?, sigma: F64, rows: [(F64, F64, F64)]) -> List<Observation> {
  rows.map(((x, y, value)) => Observation { quantity: :range(at(x, y)), value, sigma, instrument })
}

// The same for bearings to landmarks, which are good to 1°.
pub fn bearings(instrument: Instrument?, rows: [(F64, F64, F64)]) -> List<Observation> {
  rows.map(((x, y, value)) => {
    Observation { quantity: :bearing_to(at(x, y)), value, sigma: 1.0, instrument }
  })
}

pub fn one_of_each_kind() -> List<Quantity> {
  [
    :range(at(10.0, 0.0)),
    :bearing_to(at(-5.0, 20.0)),
    :bearing_from(at(-12.0, -7.0)),
    :angle(at(0.0, 30.0), at(25.0, 14.0)),
  ]
}

// This is worked out apart from the package's own formulas, so that they can't share a slip.
pub fn true_value(quantity: Quantity, position: Point) -> F64 {
  match quantity {
    :range(landmark) => (landmark.x - position.x).hypot(landmark.y - position.y)
    :bearing_to(landmark) => compass(position, landmark)
    :bearing_from(landmark) => compass(landmark, position)
    :angle(from, to) => (compass(position, to) - compass(position, from)).floor_mod(360.0)
  }
}

fn compass(eye: Point, target: Point) -> F64 {
  (90.0 - (target.y - eye.y).atan2(target.x - eye.x).to_degrees()).floor_mod(360.0)
}

// Whether these are the same points, in any order.
pub fn are_at(found: [Point], wanted: [Point], tolerance: F64 = 1e-6) -> Bool {
  found.size == wanted.size
    and wanted.all(point => found.any(other => (other - point).length() <= tolerance))
}

pub fn fit_near(observations: [Observation], start: Point) -> Fit {
  refine(observations, start) else panic("the start is on a landmark")
}

// Noisy observations, and the position that they were made at.
pub data Scene { truth: Point, observations: List<Observation> }

pub fn random_point(edit rng: Rng) -> Point {
  at(200.0 * rng.float() - 100.0, 200.0 * rng.float() - 100.0)
}

// The expected errors run from 0.01 to 1, so tapes and rough compasses get mixed.
pub fn noisy(edit rng: Rng, quantity: Quantity, position: Point) -> Observation {
  sigma = F64(10).pow(-2.0 * rng.float())
  value = true_value(quantity, position) + sigma * rng.normal()
  observed(quantity, if quantity is :range(_) { value.abs() } else { value }, sigma)
}

pub fn random_scene(edit rng: Rng, count: Size) -> Scene {
  truth = random_point(edit rng)
  var observations = List<Observation>()
  for _ in 0..count {
    landmark = random_point(edit rng)
    quantity: Quantity = match rng.below(4) {
      0 => :range(landmark)
      1 => :bearing_to(landmark)
      2 => :bearing_from(landmark)
      else => :angle(landmark, random_point(edit rng))
    }

    observations.push(noisy(edit rng, quantity, truth))
  }

  Scene { truth, observations }
}

// Puts one observation out by between 15 and 150 sigmas, and returns its index.
pub fn Scene.blunder(edit self, edit rng: Rng) -> Int {
  culprit = rng.below(@observations.size)
  edit observation = @observations[culprit]
  observation.value += observation.sigma * 15.0 * F64(10).pow(rng.float())
  culprit
}

pub fn true_residual(observation: Observation, position: Point) -> F64 {
  difference = observation.value - true_value(observation.quantity, position)
  if observation.quantity is :range(_) {
    difference
  } else {
    (difference + 180.0).floor_mod(360.0) - 180.0
  }
}

pub fn true_chi_square(observations: [Observation], position: Point, left_out: Int? = none) -> F64 {
  var total = 0.0
  for index, observation in observations {
    if left_out != index {
      total += (true_residual(observation, position) / observation.sigma).powi(2)
    }
  }

  total
}

// On a grid this small, landmarks often repeat, line up, or share a circle with the position.
pub fn grid_scene(edit rng: Rng, count: Size) -> Scene {
  truth = grid_point(edit rng)
  var observations = List<Observation>()
  while observations.size < count {
    (landmark, other) = (grid_point(edit rng), grid_point(edit rng))
    quantity: Quantity = match rng.below(3) {
      0 => :range(landmark)
      1 if landmark != truth => :bearing_to(landmark)
      2 if landmark != truth and other != truth and other != landmark => :angle(landmark, other)
      else => continue
    }

    observations.push(exact(quantity, truth))
  }

  Scene { truth, observations }
}

fn grid_point(edit rng: Rng) -> Point { at(F64(rng.below(3)), F64(rng.below(3))) * 20.0 }

pub type InstrumentKind = receiver | compass | sextant

pub fn InstrumentKind.quantity(self, edit rng: Rng) -> Quantity {
  landmark = random_point(edit rng)
  match self {
    :receiver => :range(landmark)
    :compass => if rng.chance(0.7) { :bearing_to(landmark) } else { :bearing_from(landmark) }
    :sextant => :angle(landmark, random_point(edit rng))
  }
}

// Only a sextant uses the `other` landmark.
pub fn InstrumentKind.aimed_at(self, landmark: Point, other: Point) -> Quantity {
  match self {
    :receiver => :range(landmark)
    :compass => :bearing_to(landmark)
    :sextant => :angle(landmark, other)
  }
}

// Adds noisy readings of a new instrument, and returns its true offset.
pub fn Scene.measure(
  edit self,
  edit rng: Rng,
  kind: InstrumentKind,
  offset_sigma: F64?,
  count: Size,
) -> F64 {
  instrument = Instrument { id: @observations.size, offset_sigma }
  offset = if offset_sigma is some(sigma) {
    sigma * rng.normal()
  } else {
    360.0 * rng.float() - 180.0
  }

  for _ in 0..count {
    quantity = kind.quantity(edit rng)
    var reading = noisy(edit rng, quantity, @truth).made_with(instrument)
    reading.value += offset
    @observations.push(reading)
  }

  offset
}

// Returns a scene of any instruments and plain observations, with `spare` degrees of freedom.
pub fn instrument_scene(edit rng: Rng, spare: Size) -> Scene {
  var scene = random_scene(edit rng, rng.below(2))
  var wanted = 2 + spare - scene.observations.size
  while wanted > 0 {
    (kind, count) = (InstrumentKind.all[rng.below(3)], 1 + rng.below(wanted))
    _ = if rng.chance(0.6) {
      scene.measure(edit rng, kind, none, count + 1)
    } else {
      scene.measure(edit rng, kind, F64(10).pow(2.0 * rng.float() - 1.0), count)
    }

    wanted -= count
  }

  scene
}
