import ./scenes { at, exact, observed, one_of_each_kind, origin }

const north = Point { x: 0.0, y: 10.0 }
const unknown = Instrument { id: 1, offset_sigma: none }

fn offset_of(readings: [Observation], instrument: Instrument) -> F64 {
  marked = readings.map(reading => reading.made_with(instrument))
  Offsets.at(marked, origin).by_id[instrument.id].amount()
}

test "an offset is the weighted mean of its readings' residuals, and of 0 if it has a sigma" {
  readings = [observed(:range(north), 13.0, 2.0), observed(:range(at(3.0, 4.0)), 13.0, 1.0)]
  (offset_sigma, wanted) = each<(F64?, F64)>((none, 7.0), (2.0, 35.0 / 6.0), (0.5, 35.0 / 21.0))
  expect offset_of(readings, Instrument { id: 1, offset_sigma }).is_near(wanted, 1e-12)
}

test "a mean of turns goes the short way round" {
  (degrees, wanted) = each(([179.0, 183.0], -179.0), ([359.0, 5.0], 2.0))
  readings = degrees.map(value => observed(:bearing_to(north), value))
  expect offset_of(readings, unknown).is_near(wanted, 1e-12)
}

// From the first reading, the last is nearer the other way round.
test "the short way is judged from the mean" {
  readings =
    [0.0, 100.0, 100.0, 100.0, 100.0, 190.0].map(value => observed(:bearing_to(north), value, 60.0))
  expect offset_of(readings, unknown).is_near(590.0 / 6.0, 1e-12)
}

test "a gradient predicts what a small step does, with the offset fitted again" {
  instrument = Instrument { id: 1, offset_sigma: each<F64?>(none, 0.01, 5.0) }
  (position, step) = (at(3.0, 4.0), each(at(1e-5, 0.0), at(0.0, 1e-5)))
  readings =
    one_of_each_kind()[1..3].map(quantity => exact(quantity, position).made_with(instrument))
  change = Offsets.at(readings, position + step).residual(readings[1])
  expect Offsets.at(readings, position).gradient(readings[1]).dot(step).is_near(-change, 1e-10)
}

test "the gap between two ranges keeps its digits from any distance" {
  readings = [origin, north].map(landmark => observed(:range(landmark), 0.0).made_with(unknown))
  expect Offsets.at(readings, at(3e20, 4e20)).residual(readings[1]).is_near(4.0, 1e-12)
}
