import ./scenes { origin }

test "bearings run clockwise from north" {
  expect bearing(origin, Point { x: 0.0, y: 2.0 }) == 0.0
  expect bearing(origin, Point { x: 2.0, y: 0.0 }) == 90.0
  expect distance(heading(270.0), Point { x: -1.0, y: 0.0 }) < 1e-15
}

test "whole turns come off exactly" {
  degrees = each(-179.75, -0.25, 0.0, 33.5, 180.0)
  turns = each(-1e9, -2.0, -1.0, 0.0, 1.0, 1e9)
  expect shortest_turn(degrees + 360.0 * turns) == degrees
}
