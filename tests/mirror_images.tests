// Tries mirror images that fit almost as well as the best position, but fail the chi-square test.

import random { Rng }
import ../core/fit { refine }
import ../core/scenes { are_at, exact }
import ../locate { Fix, Observation, Options, point, range, solve }

// Returns two tapes that fit (3, 4) and (3, -4), and a third to a landmark just off their baseline.
fn tapes(off_the_line: F64, distance: F64) -> List<Observation> {
  [
    range(point(0.0, 0.0), 5.0, 0.02),
    range(point(6.0, 0.0), 5.0, 0.02),
    range(point(3.0, off_the_line), distance, 0.02),
  ]
}

fn is_image(fix: Fix, y: F64, chi_square: F64) -> Bool {
  are_at([fix.position], [point(3.0, y)], 2e-4) and fix.chi_square.is_near(chi_square, 1e-3)
}

test "images on either side of the chi-square limit are both returned" {
  report = solve(tapes(0.001, 4.087))
  expect report.rejected.is_empty()
  expect report.verdict is :ambiguous([best, image])
    and is_image(best, -4.0376, 10.396)
    and is_image(image, 4.0385, 10.885)
}

test "there's a conflict if neither image passes" {
  expect solve(tapes(0.001, 4.09)).verdict is :disputed(fixes) and fixes.size == 6
}

test "images on either side of the limit are both returned after a rejection" {
  report = solve(tapes(0.001, 4.087) + [range(point(12.0, 0.0), 30.0, 0.02)])
  expect report.rejected == [3]
  expect report.verdict is :ambiguous([best, image])
    and is_image(best, -4.0376, 10.396)
    and is_image(image, 4.0385, 10.885)
}

test "an exact fit keeps its image as far as the margin, and no further" {
  expect solve(tapes(0.048, 4.048)).verdict is :ambiguous([best, image])
    and is_image(best, -4.0, 0.0)
    and is_image(image, 4.042, 12.956)
  expect solve(tapes(0.051, 4.051)).verdict is :unique(only) and is_image(only, -4.0, 0.0)
}

// Returns noisy tapes to landmarks that are nearly on the x axis.
fn tapes_to_a_rough_line(edit rng: Rng, count: Size) -> List<Observation> {
  truth = point(30.0 * rng.float(), 10.0 + 10.0 * rng.float())
  List.filled_by(count, index => {
    var tape = exact(:range(point(10.0 * F64(index), 0.02 * rng.normal())), truth, 0.02)
    tape.value += 0.02 * rng.normal()
    tape
  })
}

test "a position comes with its mirror image just if that's within the margin" {
  (false_alarm_rate, margin) = each((0.05, 5.991_465), (0.001, 13.815_511))
  (count, blunder) = each((3, 0.0), (4, 0.15), (4, 5.0), (6, 0.1), (10, 0.1))
  var rng = random.new(count), within = 0, beyond = 0
  for _ in 0..150 {
    var observations = tapes_to_a_rough_line(edit rng, count)
    observations[rng.below(count)].value += blunder
    fixes = solve(observations, Options { false_alarm_rate }).verdict.fixes()
    for fix in fixes {
      var used = copy observations
      if fix.left_out is some(index) { _ = used.remove(index) }
      image = refine(used, point(fix.position.x, -fix.position.y)) else panic("tapes always fit")
      is_given = fixes.any(
        other => other.left_out == fix.left_out and are_at([other.position], [image.position], 1e-4)
      )

      if image.chi_square > fix.chi_square + margin {
        beyond += 1
        expect not is_given
      } else if fix.left_out == fixes[0].left_out {
        within += 1
        expect is_given
      } else {
        // A better fix at the same place may stand for a lesser suspect's.
        expect fixes.any(other => other.ellipse.contains(image.position))
      }
    }
  }

  expect within >= 30 and beyond >= 5
}
