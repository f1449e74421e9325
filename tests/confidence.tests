// Tries that `confidence` sizes the ellipses, and does nothing else.

import random { Rng }
import ../core/plane { heading }
import ../core/scenes { are_at, noisy, origin, random_point, random_scene }
import ../locate {
  Observation, Options, Report, angle, bearing_from, bearing_to, point, range, solve,
}
import ./reports { is_underdetermined, only_fix }

// Returns bearings from both ends of a baseline, each turned off it by this much.
fn narrow_crossing(degrees: F64) -> List<Observation> {
  [bearing_from(origin, 90.0 - degrees, 1.0), bearing_from(point(100.0, 0.0), 270.0 + degrees, 1.0)]
}

test "a smaller ellipse doesn't make a position of sightings along one line" {
  options = Options { confidence: each(0.3935, 0.95, 0.999) }
  expect is_underdetermined(narrow_crossing(1.0), options)
}

test "a larger ellipse doesn't take away a narrow crossing" {
  options = Options { confidence: each(0.3935, 0.95, 0.999) }
  expect solve(narrow_crossing(2.2), options).verdict is :unique(fix)
    and are_at([fix.position], [point(50.0, 1.921)], 1e-3)
}

test "both mirror images get the ellipse that's asked for" {
  (confidence, semi_major) = each((0.3935, 0.0236), (0.95, 0.0577), (0.999, 0.0876))
  tapes = [range(origin, 5.0, 0.02), range(point(6.0, 0.0), 5.0, 0.02)]
  expect solve(tapes, Options { confidence }).verdict is :ambiguous(fixes)
    and are_at(fixes.map(fix => fix.position), [point(3.0, 4.0), point(3.0, -4.0)])
    and fixes.all(fix => fix.ellipse.semi_major.is_near(semi_major, 1e-4))
}

// The bearing only touches the angle's circle, and chi-square never rises by more than 20 along it.
test "an ellipse stays finite, and grows, where the region that it stands for is endless" {
  touching = [
    angle(point(40.0, 0.0), point(20.0, 20.0), 315.0, 10.0),
    bearing_to(point(0.0, 40.0), 0.0, 10.0),
  ]

  var smaller = 0.0
  for confidence in [1e-300, 0.3935, 0.95, 0.999, 1.0 - 1e-6, 1.0 - 1e-9, 1.0 - 1e-15] {
    fix = only_fix(touching, Options { confidence })
    expect smaller < fix.ellipse.semi_major < F64.infinity()
    expect 0.0 < fix.ellipse.semi_minor <= fix.ellipse.semi_major
    smaller = fix.ellipse.semi_major
  }
}

// Each of these is near a different line between one verdict and another.
type CloseCall = danger_circle | clustered_ranges | distant_sightings | slight_conflict

fn CloseCall.draw(self, edit rng: Rng) -> List<Observation> {
  count = rng.between(2, 4)
  truth = heading(360.0 * rng.float()) * 100.0
  match self {
    :danger_circle => List.filled_by(count, _ => {
      (from, to) = (heading(360.0 * rng.float()), heading(360.0 * rng.float()))
      noisy(edit rng, :angle(from * 100.0, to * 100.0), truth)
    })
    :clustered_ranges => List.filled_by(count, _ => {
      landmark = random_point(edit rng) / 200.0
      noisy(edit rng, :range(landmark), truth)
    })
    :distant_sightings => List.filled_by(count, _ => {
      (from, to) = (random_point(edit rng), random_point(edit rng))
      noisy(edit rng, :angle(from, to), truth * 200.0)
    })
    :slight_conflict => {
      var observations = random_scene(edit rng, count + 2).observations
      observations[0].value += 6.0 * observations[0].sigma
      observations
    }
  }
}

fn without_ellipses(take report: Report) -> Report {
  blank = locate.Ellipse { center: origin, semi_major: 0.0, semi_minor: 0.0, bearing: 0.0 }
  match edit report.verdict {
    :unique(fix) => fix.ellipse = blank
    :ambiguous(fixes) | :disputed(fixes) => for edit fix in fixes { fix.ellipse = blank }
    :conflicting | :underdetermined => {}
  }

  report
}

test "confidence changes nothing in any report but its ellipses" {
  kind = each(CloseCall.all)
  var rng = random.new(1)
  for _ in 0..60 {
    observations = kind.draw(edit rng)
    usual = without_ellipses(solve(observations))
    for confidence in [1e-9, 0.3935, 0.999_999] {
      expect without_ellipses(solve(observations, Options { confidence })) == usual
    }
  }
}
