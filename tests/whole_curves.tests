// Tries the line between too few independent readings and just enough, where there are offsets.

import random { Rng }
import ../core/fit { chi_square_at }
import ../core/plane { heading }
import ../core/scenes { InstrumentKind, are_at, bearings, exact, origin, random_point }
import ../locate { Observation, Point, Quantity, bearing_to, instrument, point, range, solve }
import ./reports { is_found_at, is_underdetermined, only_fix }

// Returns exact readings of one instrument, whose offset is unknown.
fn readings(quantities: [Quantity], truth: Point, sigma: F64) -> List<Observation> {
  quantities.map(quantity => exact(quantity, truth, sigma).made_with(instrument(1, none)))
}

// In each of these, an unknown offset leaves a whole curve through (0, -100).
type Trap =
  | compass_on_a_circle
  | sextant_on_a_circle
  | compass_in_line
  | beacons_in_line
  | beacons_in_two_clusters

fn Trap.quantity(self, edit rng: Rng, index: Int) -> Quantity {
  (ring, other) = (heading(360.0 * rng.float()) * 100.0, heading(360.0 * rng.float()) * 100.0)
  line = point(0.0, -100.0) + heading(25.0) * (20.0 + 100.0 * rng.float())
  match self {
    :compass_on_a_circle => :bearing_to(ring)
    :sextant_on_a_circle => :angle(ring, other)
    :compass_in_line => :bearing_to(line)
    :beacons_in_line => :range(line)
    :beacons_in_two_clusters =>
      :range(point(50.0 * F64(index % 2), 0.0) + random_point(edit rng) * 1e-5)
  }
}

test "a whole curve is underdetermined, unless errors happen to hide it" {
  set_time_limit(120s)
  (trap, (noise, least)) = (each(Trap.all), each((0.0, 30), (0.2, 27)))
  var rng = random.new(1), caught = 0
  for round in 0..30 {
    quantities = List.filled_by(3 + round % 3, index => trap.quantity(edit rng, index))
    var observations = readings(quantities, point(0.0, -100.0), 0.2)
    for edit reading in observations { reading.value += 33.0 + noise * rng.normal() }
    if is_underdetermined(observations) { caught += 1 }
  }

  expect caught >= least
}

// At either end of the arc, one angle reads 45. The limit is 3.462 from that, at -112.9 and -88.6.
test "a compass gives a position once it's far enough off the circle for its errors to tell" {
  quantities = [270.0, 0.0, 90.0].map(degrees => Quantity.bearing_to(heading(degrees) * 100.0))
  (too_close, far_enough) =
    (point(0.0, -100.0 + each(-12.0, 10.5)), point(0.0, -100.0 + each(-14.0, 12.5)))
  expect is_underdetermined(readings(quantities, too_close, 1.0))
  expect is_found_at(readings(quantities, far_enough, 1.0), far_enough)
}

test "an observation that crosses the curve picks a position from it" {
  var rng = random.new(1)
  (trap, truth) = (each(Trap.all), point(0.0, -100.0))
  curve = readings(List.filled_by(3, index => trap.quantity(edit rng, index)), truth, 0.2)
  expect is_found_at(curve + [exact(:range(point(60.0, -30.0)), truth)], truth)
}

test "a position can be on a landmark, and a short tape isn't a curve" {
  posts = [origin, point(50.0, 10.0), point(-20.0, 60.0), point(-30.0, -40.0)]
  expect is_found_at(
    readings(posts.map(post => Quantity.range(post)), origin, each(0.01, 1.0)),
    origin,
  )

  truth = point(each(0.0, 0.05, 0.5), 0.0)
  rough = readings(posts[1..3].map(post => Quantity.bearing_to(post)), truth, 3.0)
  expect is_found_at(rough + [exact(:range(origin), truth)], truth)
}

// They have to cross at 3.462 times their sigma, which is 1 with a shared offset and 5 without.
test "an offset's sigma only blurs the crossing of two different instruments' bearings" {
  (second_id, limit) = each((1, 3.462), (2, 17.31))
  for share in [0.99, 1.01] {
    first =
      exact(:bearing_to(point(0.0, 100.0)), origin, 1.0).made_with(instrument(1, F64(24).sqrt()))
    second = exact(:bearing_to(heading(share * limit) * -70.0), origin, 1.0)
      .made_with(instrument(second_id, F64(24).sqrt()))
    expect is_found_at([first, second], origin) == (share > 1.0)
  }
}

// Returns landmarks that are 2 apart, around the origin.
fn grid(columns: Size, rows: Size) -> List<Point> {
  List.filled_by(columns * rows, index => {
    point(F64(2 * (index % columns) - columns + 1), F64(2 * (index / columns) - rows + 1))
  })
}

// These were taken at (1, 0).
fn among_beacons() -> List<Observation> {
  readings(grid(5, 5).map(beacon => Quantity.range(beacon)), point(1.0, 0.0), 2.0)
    .map(reading => Observation { ..reading, value: reading.value.round_to(2) })
}

test "a rough receiver in the middle of many beacons has a position" {
  fix = only_fix(among_beacons())
  expect are_at([fix.position], [point(1.0, 0.0)], 0.01) and fix.left_out is none
  expect fix.ellipse.semi_major.round_to(1) == 1.4 and fix.ellipse.semi_minor.round_to(1) == 1.4
  expect fix.offsets[0].amount.abs() < 0.005 and fix.offsets[0].sigma.round_to(2) == 0.41
}

test "a blunder is rejected in the middle of many beacons" {
  var observations = among_beacons()
  observations[0].value += 50.0
  report = solve(observations)
  expect report.verdict is :unique(fix) and are_at([fix.position], [point(1.0, 0.0)], 0.01)
  expect report.rejected == [0]
}

test "a receiver beyond its row of beacons, or a compass on its circle, has no position" {
  curve = each(
    [10.0, 20.0, 30.0].map(x => range(point(x, 0.0), x, 0.1)),
    bearings(none, [(0.0, 100.0, 45.0), (100.0, 0.0, 90.0), (0.0, -100.0, 135.0)]),
  )

  expect is_underdetermined(curve.map(given => given.made_with(instrument(1, none))))
}

// Whether the 95% region is within `radius` of the true position, going by rings around it.
fn are_confined(observations: [Observation], truth: Point, radius: F64) -> Bool {
  limit = chi_square_at(observations, truth) + 5.99
  for scale in [1.0, 1.5, 3.0, 10.0, 1000.0] {
    for degrees in 0..360 by 3 {
      place = truth + heading(F64(degrees)) * radius * scale
      if chi_square_at(observations, place) <= limit { return false }
    }
  }

  true
}

test "readings that only fit a patch among their landmarks have a position" {
  set_time_limit(120s)
  (kind, unit, rounds) = each(
    (InstrumentKind.receiver, 1.0, 40),
    (InstrumentKind.compass, 15.0, 4),
    (InstrumentKind.sextant, 15.0, 4),
  )
  (columns, rows, roughness) = each((3, 3, 1.0), (5, 5, 2.0), (8, 2, 1.0))
  var rng = random.new(1), confined = 0
  for _ in 0..rounds {
    landmarks = grid(columns, rows).map(place => place + random_point(edit rng) / 500.0)
    quantities = List.filled_by(landmarks.size, index => {
      kind.aimed_at(landmarks[index], landmarks[(index + 1) % landmarks.size])
    })

    truth = random_point(edit rng) / 100.0
    var observations = readings(quantities, truth, roughness * unit)
    for edit reading in observations { reading.value += 33.0 + reading.sigma * rng.normal() }
    if are_confined(observations, truth, 4.0) {
      confined += 1
      expect not is_underdetermined(observations)
    }
  }

  expect confined >= rounds / 2
}

test "a short curve is still a curve, if all of it fits equally well" {
  posts = [point(0.0, 1.0), point(0.0, -1.0), point(0.0, 100.0)]
  sightings = readings(posts.map(post => Quantity.bearing_to(post)), origin, each(0.1, 5.0))
  expect is_underdetermined(sightings)
}

fn nine_beacons(distances: [F64; 9]) -> List<Observation> {
  beacons = grid(3, 3)
  List.filled_by(
    9,
    index => range(beacons[index], distances[index], 1.0).made_with(instrument(1, none)),
  )
}

test "a patch may have a tail that reaches outside its beacons" {
  observations = nine_beacons([3.3, 1.6, 0.6, 1.4, -0.1, 2.2, 4.2, 3.1, 2.6])
  expect solve(observations).verdict is :unique(fix) and fix.ellipse.semi_major < 4.0
}

// Chi-square is about 0.5 at the best fit, and only 2.4 at infinity.
test "a receiver among its beacons has no position if its region runs on to infinity" {
  expect is_underdetermined(nine_beacons([5.1, 3.0, 2.2, 3.7, 1.7, 0.5, 4.1, 1.6, 0.5]))
}

test "an endless valley that fits plainly worse than a patch is only another position" {
  observations = nine_beacons([5.2, 2.7, 3.5, 4.1, 1.7, 2.0, 3.0, 1.9, 3.0])
  :ambiguous(fixes) = solve(observations).verdict else panic("expected two positions")
  expect fixes is [near, far] and near.ellipse.semi_major < 1.5 and far.ellipse.semi_major > 1000.0
}

// These were taken at the origin, and settle their compass's offset by themselves.
fn north_and_south(offset_sigma: F64?) -> List<Observation> {
  [bearing_to(point(0.0, 100.0), 0.0, 0.1), bearing_to(point(0.0, -100.0), 180.0, 0.1)].map(
    sighting => sighting.made_with(instrument(1, offset_sigma))
  )
}

test "an offset's sigma doesn't blur a crossing if the readings settle that offset" {
  line = north_and_south(each<F64?>(none, 1.0, 2.0, 5.0, 20.0))
  expect is_underdetermined(line)

  report = solve(line + [bearing_to(point(20.0, 100.0), 11.31, 0.1)])
  :unique(fix) = report.verdict else panic("expected one position")
  expect are_at([fix.position], [origin], 0.01) and report.rejected.is_empty()
  expect fix.ellipse.semi_major.round_to(2) == 2.69 and fix.ellipse.semi_minor.round_to(2) == 0.25
}

// Returns two quantities that would describe one curve through `truth`, if there were no offset.
fn along_one_curve(edit rng: Rng, kind: InstrumentKind, truth: Point) -> List<Quantity> {
  (landmark, other) = (random_point(edit rng), random_point(edit rng))
  match kind {
    :receiver => [:range(landmark), :range(landmark + other * 1e-4)]
    :compass => {
      in_line = truth + (landmark - truth) * (4.0 * rng.float() - 2.0)
      [:bearing_to(landmark), :bearing_to(in_line)]
    }
    :sextant => [:angle(landmark, other), :angle(other, landmark)]
  }
}

test "giving an offset a sigma that its readings agree with never takes the position away" {
  set_time_limit(120s)
  var rng = random.new(1), compared = 0
  for round in 0..60 {
    truth = random_point(edit rng)
    own = readings(along_one_curve(edit rng, InstrumentKind.all[round % 3], truth), truth, 0.1)
    other_kind = InstrumentKind.all[rng.below(3)]
    var crossing = exact(other_kind.quantity(edit rng), truth)
    if rng.chance(0.3) { crossing.instrument = instrument(2, 0.5) }
    if is_underdetermined(own + [crossing]) { continue }

    compared += 1
    for offset_sigma in [1.0, 20.0, 1000.0] {
      better_known = own.map(reading => reading.made_with(instrument(1, offset_sigma)))
      expect is_found_at(better_known + [crossing], truth)
    }
  }

  expect compared >= 30
}

test "a tape's whole circle is underdetermined, whatever is known of an offset that can't cut it" {
  (truth, receiver) = (point(0.0, -100.0), instrument(1, each<F64?>(none, 1.0, 100.0)))
  cluster =
    [origin, point(0.01, 0.0)].map(beacon => exact(:range(beacon), truth).made_with(receiver))
  expect is_underdetermined(cluster + [exact(:range(point(0.0, 0.5)), truth)])
}

test "sightings along one line are underdetermined with an offset sigma, unless errors hide it" {
  set_time_limit(120s)
  compass = instrument(1, each(1.0, 20.0))
  var rng = random.new(1), caught = 0
  for round in 0..30 {
    sightings = List.filled_by(3 + round % 3, index => {
      var sighting = exact(Trap.compass_in_line.quantity(edit rng, index), point(0.0, -100.0), 0.2)
      sighting.value += 0.5 + 0.2 * rng.normal()
      sighting.made_with(compass)
    })

    if is_underdetermined(sightings) { caught += 1 }
  }

  expect caught >= 27
}

test "bearings that are nearly in line can lose their position when their offset gets a sigma" {
  rows = [(-1.0, 50.0, 358.9), (-5.0, 100.0, 357.1), (-1.0, 200.0, 359.7)]
  fix = only_fix(bearings(instrument(1, none), rows))
  expect are_at([fix.position], [point(-0.12, 2.12)], 0.01) and fix.left_out is none
  expect fix.ellipse.semi_major > 100.0
  expect is_underdetermined(bearings(instrument(1, 5.0), rows))
}
