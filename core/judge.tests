import random
import ./scenes { are_at, random_scene }

fn candidates_of(finding: Finding) -> List<Candidate> {
  if finding is :located(candidates) { candidates } else { [] }
}

test "a panel finds what crossing every pair does" {
  has_blunder = each(false, true)
  var rng = random.new(7)
  for _ in 0..10 {
    var scene = random_scene(edit rng, 14)
    if has_blunder { _ = scene.blunder(edit rng) }
    quick = candidates_of(weigh(scene.observations, Options {}))
    full = candidates_of(weigh(scene.observations, Options {}, panel_size: 14))
    expect not full.is_empty()
      and quick.map(found => found.left_out) == full.map(found => found.left_out)
    expect are_at(quick.map(found => found.fit.position), full.map(found => found.fit.position))
  }
}
