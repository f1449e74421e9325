// Imports the package as a program does, and calls the methods that come with its types.

import locate

test "a program can ask about an observation without solving it" {
  (here, post) = (locate.point(0.0, 0.0), locate.point(0.0, 4.0))
  tape = locate.range(post, 5.0, 0.1).made_with(locate.instrument(7, offset_sigma: none))
  expect tape.quantity.landmarks() == (post, post)
  expect tape.quantity.value_at(here) == 4.0 and tape.residual(here) == 1.0
  expect tape.quantity.gradient_at(here) == locate.point(0.0, -1.0)
  expect tape.unknown_offset() == 7 and tape.is_among(Set.of([7]))
}

test "a program can check an observation by itself, or along with its instrument" {
  tape = locate.range(locate.point(0.0, 4.0), 5.0, 0.1).made_with(locate.instrument(7, -1.0))
  expect tape.flaw() is none
  expect tape.flaw_after(none) == locate.Flaw.sigma_too_small
}
