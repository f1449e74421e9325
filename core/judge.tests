import random
import ./fit { Axis }
import ./scenes { are_at, at, random_scene }

fn candidates_of(finding: Finding) -> List<Candidate> {
  if finding is :located(candidates) { candidates } else { [] }
}

test "a panel finds what crossing every pair does" {
  has_blunder = each(false, true)
  var rng = random.new(7)
  for _ in 0..10 {
    var scene = random_scene(edit rng, 14)
    if has_blunder { _ = scene.blunder(edit rng) }
    quick = candidates_of(weigh(scene.observations, 0.001))
    full = candidates_of(weigh(scene.observations, 0.001, panel_size: 14))
    expect not full.is_empty()
      and quick.map(found => found.left_out) == full.map(found => found.left_out)
    expect are_at(quick.map(found => found.fit.position), full.map(found => found.fit.position))
  }
}

// Returns a candidate on the x axis, whose ellipse is a circle.
fn suspect(left_out: Int, x: F64, radius: F64, chi_square: F64 = 0.0) -> Candidate {
  position = at(x, 0.0)
  axis = Axis { direction: at(1.0, 0.0), stiffness: 1.0, pull: 0.0 }
  Candidate {
    fit: Fit { position, chi_square, steep: axis, shallow: axis },
    ellipse: Ellipse { center: position, semi_major: radius, semi_minor: radius, bearing: 0.0 },
    left_out,
  }
}

test "a lesser suspect is only dropped if each ellipse holds the other's position" {
  (first, second, kept) = each((6.0, 6.0, 1), (6.0, 4.0, 2), (4.0, 6.0, 2))
  found = without_lesser_suspects([suspect(0, 0.0, first), suspect(1, 5.0, second)], [0], 1.0)
  expect found.size == kept and found[0].left_out == 0
}

test "a lesser suspect can't stand for a prime suspect's mirror image" {
  candidates = [suspect(0, 0.0, 1.0), suspect(1, 9.0, 1.0, 2.0), suspect(0, 9.0, 1.0, 3.0)]
  expect without_lesser_suspects(candidates, [0], 10.0).size == 3
}

test "a lesser suspect's image past the limit is only kept beside its best position" {
  (x, kept) = each((0.0, 1), (5.0, 3))
  candidates = [suspect(0, 0.0, 1.0), suspect(1, x, 1.0, 5.0), suspect(1, 9.0, 1.0, 12.0)]
  expect without_lesser_suspects(candidates, [0], 10.0).size == kept
}
