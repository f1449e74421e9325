// A program that uses the package. A buried valve is located one measurement at a time, and one of
// the tape readings turns out to have its digits swapped.

import locate { Fix, Observation, Report }

data Reading { name: Text, unit: Text, observation: Observation }

fn field_book() -> List<Reading> {
  gate = locate.point(0.0, 0.0)
  oak = locate.point(40.0, 0.0)
  shed = locate.point(35.0, 30.0)
  mast = locate.point(-20.0, 90.0)
  [
    Reading { name: "tape to gate", unit: "m", observation: locate.range(gate, 20.02, 0.03) },
    Reading { name: "tape to oak", unit: "m", observation: locate.range(oak, 32.23, 0.03) },
    Reading {
      name: "bearing of mast",
      unit: "°",
      observation: locate.bearing_to(mast, 337.5, 1.5),
    },
    Reading { name: "tape to shed", unit: "m", observation: locate.range(shed, 29.63, 0.03) },
    Reading { name: "angle shed-oak", unit: "°", observation: locate.angle(shed, oak, 61.1, 0.1) },
  ]
}

fn print_report(report: Report, readings: [Reading]) {
  Console.print(match report.verdict {
    :unique(_) => "  One position fits."
    :ambiguous(fixes) => "  {fixes.size} positions fit."
    :disputed(_) => "  A reading is wrong, but it isn't clear which."
    :conflicting => "  The readings conflict."
    :underdetermined => "  That isn't enough to go on."
  })

  for fix in report.verdict.fixes() {
    without = if fix.left_out is some(index) { ", without {readings[index].name}" } else { "" }
    Console.print("  {describe(fix)}{without}")
  }
}

fn describe(fix: Fix) -> Text {
  place = "({fix.position.x.to_fixed(2)}, {fix.position.y.to_fixed(2)})"
  axes = "{fix.ellipse.semi_major.to_fixed(2)} by {fix.ellipse.semi_minor.to_fixed(2)} m"
  "{place} ± {axes} along {fix.ellipse.bearing.to_fixed(0)}°"
}

fn print_residuals(report: Report, readings: [Reading]) {
  :unique(fix) = report.verdict else return
  Console.print("Residuals:")
  for index, reading in readings {
    amount = fix.residuals[index].amount.to_fixed(3).pad_start(7)
    status = if report.rejected.has(index) { "rejected" } else { "used" }
    Console.print("  {reading.name.pad_end(16)}{amount} {reading.unit}  {status}")
  }
}

fn main() {
  readings = field_book()
  var observations = List<Observation>()
  for reading in readings {
    observations.push(reading.observation)
    report = locate.solve(observations)
    Console.print("After {reading.name}:")
    print_report(report, readings)
    if observations.size == readings.size { print_residuals(report, readings) }
  }
}
