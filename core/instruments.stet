// Which instruments a set of observations has, and which of them say anything about the position.

import ./observation { Instrument, Observation, Quantity }

// Returns each instrument once, in the order of their first readings.
pub fn instruments(observations: [Observation]) -> List<Instrument> {
  var by_id = Map<Int, Instrument>()
  for given in observations {
    if given.instrument is some(instrument) { by_id[instrument.id] = instrument }
  }

  by_id.values()
}

// Returns the ids of the idle instruments. One is idle if its offset is unknown and its readings
// all have the same landmarks, as a lone reading does. They then say nothing about the position.
pub fn idle_instruments(observations: [Observation]) -> Set<Int> {
  var first_quantities = Map<Int, Quantity>(), idle = Set<Int>()
  for given in observations {
    id = given.unknown_offset() else continue
    if not first_quantities.has(id) {
      first_quantities[id] = given.quantity
      idle.add(id)
    } else if not given.quantity.has_same_landmarks(first_quantities[id]) {
      idle.swap_remove(id)
    }
  }

  idle
}

pub fn without_idle(observations: [Observation]) -> List<Observation> {
  idle = idle_instruments(observations)
  observations.filter(given => not given.is_among(idle))
}

pub fn has_active_instrument(observations: [Observation]) -> Bool {
  idle = idle_instruments(observations)
  observations.any(given => given.instrument is not none and not given.is_among(idle))
}
