import random
import ../regions { Link, grid_links }
import ../tests/model { World, least_precise }

// Checks each join against every other pair, until none is left. Unlike the plain version of
// joining, this carries on past a tie.
fn check_each_join(items: [Item], links: [Link], options: Options, patience: Size) {
  terrain = Terrain.of(items, links, options)
  Terrain { points, neighbors, .. } = terrain
  maximum = options.max_weight else Int.max_value()
  var groups = Groups.merged(terrain)
  crossings = find_crossings(groups.labels, neighbors)
  var pairing = Pairing.new(scene_of(groups, crossings, terrain), patience)
  loop {
    costs = crossings.map(crossing => {
      (one, other) = crossing.ends(groups.labels)
      fits = one != other and groups.weights[one] + groups.weights[other] <= maximum
      if fits { groups.centers.cost_of_joining(one, other, points) } else { F64.infinity() }
    })

    least = costs.min() else F64.infinity()
    next = pairing.next(scene_of(groups, crossings, terrain))
    expect (next is not none) == least.is_finite()
    (one, other) = (next else return).ends(groups.labels)
    cost = groups.centers.cost_of_joining(one, other, points)
    expect cost <= least + 1e-12 * max(least, least_precise)

    (into, from) = groups.unite(one, other, terrain)
    pairing.note_join(into, from, scene_of(groups, crossings, terrain))
  }
}

test "each join is the cheapest that fits, however soon exits are shelved" (seed: Int) {
  world = World.of_each_kind(seed)
  World { items, links, options, .. } = each(world, world.with_maximum(seed))
  check_each_join(items, links, Options { ..options, min_weight: 0, min_size: 0 }, each(0, 1, 16))
}

test "each join is the cheapest, where a few regions touch most of the others" (seed: Int) {
  var rng = random.new(seed)
  speck_rate = each(0.3, 1.0)
  items = List.filled_by(144, _ => Item {
    features: if rng.chance(speck_rate) { [rng.normal(), F64(rng.below(3))] } else { [0.0, 0.0] },
  })

  links = grid_links(12, 12).filter(_ => rng.chance(0.3))
    + List.filled_by(144, item => (rng.below(3), item))
  check_each_join(items, links, Options {}, each(1, 3))
}
