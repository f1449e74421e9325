// Tries the rules for rates on random scenes, where the true position is known.

import random { Rng }
import ../core/scenes { Scene, instrument_scene, random_point, random_scene, true_value }
import ../locate { Observation, instrument, range, solve }
import ./reports { holds, is_taken_for_conflict }

// Gives most ranges a rate of their own, from 1 to 100,000, unless their offset is wholly unknown.
fn give_rates(edit rng: Rng, edit scene: Scene) {
  for edit given in scene.observations {
    if given.quantity is :range(_) and given.unknown_offset() is none and rng.chance(0.8) {
      given.rate = F64(10).pow(5.0 * rng.float())
    }
  }
}

fn worked_by_hand(given: Observation) -> Observation {
  :range(landmark) = given.quantity else return given
  offset_sigma = given.instrument?.offset_sigma else 0.0
  sigma = given.sigma + given.rate * (given.value.abs() + offset_sigma) / 1_000_000.0
  Observation { ..range(landmark, given.value, sigma), instrument: given.instrument }
}

test "rates give the report that sigmas worked out by hand do" {
  set_time_limit(120s)
  (has_instruments, has_blunder) = (each(false, true), each(false, true))
  var rng = random.new(1)
  for round in 0..if has_instruments { 20 } else { 200 } {
    var scene = if has_instruments {
      instrument_scene(edit rng, round % 2)
    } else {
      random_scene(edit rng, round % 10)
    }

    // An offset this wide often makes a range negative.
    if has_instruments { _ = scene.measure(edit rng, :receiver, 100.0, 1 + round % 3) }
    if has_blunder and not scene.observations.is_empty() { _ = scene.blunder(edit rng) }
    give_rates(edit rng, edit scene)
    expect solve(scene.observations)
      == solve(scene.observations.map(given => worked_by_hand(given)))
  }
}

// The bounds are about three standard deviations from 95% of 200.
test "a 3 mm + 2 ppm meter's ellipse holds the true position 95% of the time" {
  set_time_limit(120s)
  has_offset = each(false, true)
  var rng = random.new(1), held = 0
  for _ in 0..200 {
    truth = random_point(edit rng)
    offset = if has_offset { 0.05 * rng.normal() } else { 0.0 }
    var readings = List<Observation>()
    for _ in 0..4 {
      landmark = random_point(edit rng) * F64(10).pow(2.0 * rng.float())
      distance = true_value(:range(landmark), truth)
      error = (0.003 + 2e-6 * distance) * rng.normal()
      reading = range(landmark, distance + offset + error, 0.003).with_rate(2.0)
      readings.push(if has_offset { reading.made_with(instrument(1, 0.05)) } else { reading })
    }

    if holds(solve(readings), truth) { held += 1 }
  }

  expect 181 <= held <= 199
}

// The bounds are about three standard deviations from 95% and 0.1% of 150. A wide offset sigma is
// allowed for cautiously, so ellipses may hold more often.
test "a 0.5 + 2% beacon's ellipse holds the true position, however large its offset" {
  set_time_limit(120s)
  offset_sigma = each(10.0, 100.0, 300.0)
  var rng = random.new(1), held = 0, false_alarms = 0
  for _ in 0..150 {
    (truth, offset) = (random_point(edit rng), offset_sigma * rng.normal())
    readings = List.filled_by(6, _ => {
      beacon = random_point(edit rng)
      distance = true_value(:range(beacon), truth)
      error = (0.5 + 0.02 * distance) * rng.normal()
      range(beacon, distance + offset + error, 0.5)
        .with_rate(20_000.0)
        .made_with(instrument(1, offset_sigma))
    })

    report = solve(readings)
    if holds(report, truth) { held += 1 }
    if is_taken_for_conflict(report) { false_alarms += 1 }
  }

  expect held >= 134
  expect false_alarms <= 1
}
