// The shape of each observation's line or circle where it passes a fit.

import ./fit { Fit }
import ./locus { Locus }
import ./observation { Observation, smallest_length }
import ./plane { distance }

// The curve through a fit along which one observation's quantity stays the same.
pub data Contour {
  weight: F64,      // Its share of the fit's steep stiffness.
  tilt: F64,        // Its angle to the fit's shallow axis, in radians.
  curvature: F64,   // How sharply it bends toward the fit's steep axis.
  tilt_sigma: F64,  // How much the observation's expected error could change those two.
  curvature_sigma: F64,
}

// An error in a range doesn't turn its circle, so this only allows for rounding.
const range_tilt_sigma = 1e-9

pub fn Contour.of(observation: Observation, fit: Fit) -> Contour {
  gradient = observation.quantity.gradient_at(fit.position)
  across = gradient.dot(fit.steep.direction)
  along = gradient.dot(fit.shallow.direction)
  straight = Contour {
    weight: (across / observation.sigma).powi(2),
    tilt: (if across < 0.0 { -along } else { along }).atan2(across.abs()),
    curvature: 0.0,
    tilt_sigma: observation.sigma.to_radians(),
    curvature_sigma: 0.0,
  }

  match observation.quantity {
    :bearing_to(_) | :bearing_from(_) => straight
    :range(landmark) => Contour {
      ..straight,
      curvature: -across / max(distance(landmark, fit.position), smallest_length),
      tilt_sigma: range_tilt_sigma,
    }
    :angle(from, to) => {
      circle = Locus.of_angle(from, to, observation.quantity.value_at(fit.position))
      inward = circle.normal - (fit.position - circle.anchor) * circle.curvature
      Contour {
        ..straight,
        curvature: circle.curvature * inward.dot(fit.steep.direction),
        curvature_sigma: 2.0 * straight.tilt_sigma / distance(from, to),
      }
    }
  }
}

// Returns a range's contour, allowing that it can't be told from a circle whose center or radius
// differs by its error.
pub fn Contour.of_loose_circle(range: Observation, fit: Fit, region_radius: F64) -> Contour {
  // The allowance stops at half of the radius, or a tiny circle could pass for any curve at all.
  share = min(range.sigma / range.value, 0.5 / region_radius)
  contour = Contour.of(range, fit)
  Contour {
    ..contour,
    tilt_sigma: max(share, contour.tilt_sigma),
    curvature_sigma: share * contour.curvature.abs(),
  }
}

// A circle that's smaller than its own error is a blot, which bends no more sharply than its edge.
pub fn Contour.blurred_curvature(self, region_radius: F64) -> F64 {
  if @weight == 0.0 { return 0.0 }
  @curvature / (1.0 + @curvature.abs() * region_radius / @weight.sqrt())
}
