// Tries mirror images that fit almost as well as the best position, but fail the chi-square test.

import ../core/scenes { are_at }
import ../locate { Fix, Observation, point, range, solve }

// Returns two tapes that fit (3, 4) and (3, -4), and a third to a landmark just off their baseline.
fn tapes(off_the_line: F64, distance: F64) -> List<Observation> {
  [
    range(point(0.0, 0.0), 5.0, 0.02),
    range(point(6.0, 0.0), 5.0, 0.02),
    range(point(3.0, off_the_line), distance, 0.02),
  ]
}

fn is_image(fix: Fix, y: F64, chi_square: F64) -> Bool {
  are_at([fix.position], [point(3.0, y)], 2e-4) and fix.chi_square.is_near(chi_square, 1e-3)
}

test "images on either side of the chi-square limit are both returned" {
  report = solve(tapes(0.001, 4.087))
  expect report.rejected.is_empty()
  expect report.verdict is :ambiguous([best, image])
    and is_image(best, -4.0376, 10.396)
    and is_image(image, 4.0385, 10.885)
}

test "there's a conflict if neither image passes" {
  expect solve(tapes(0.001, 4.09)).verdict is :disputed(fixes) and fixes.size == 6
}

test "images on either side of the limit are both returned after a rejection" {
  report = solve(tapes(0.001, 4.087) + [range(point(12.0, 0.0), 30.0, 0.02)])
  expect report.rejected == [3]
  expect report.verdict is :ambiguous([best, image])
    and is_image(best, -4.0376, 10.396)
    and is_image(image, 4.0385, 10.885)
}

test "an exact fit keeps its image as far as the margin, and no further" {
  expect solve(tapes(0.048, 4.048)).verdict is :ambiguous([best, image])
    and is_image(best, -4.0, 0.0)
    and is_image(image, 4.042, 12.956)
  expect solve(tapes(0.051, 4.051)).verdict is :unique(only) and is_image(only, -4.0, 0.0)
}
