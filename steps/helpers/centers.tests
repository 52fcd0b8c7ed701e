import random
import ../../regions { Item, Options }
import ../../tests/model { World }

// Trading only ends because of this limit, so it has to hold however long a group is in use.
fn check_blur(world: World, centers: Centers, points: Points, members: [Size], item: Size) {
  exact = world.precise_cost(item, members).sqrt()
  error = (centers.cost_of_adding(0, item, points).sqrt() - exact).abs()
  expect error <= centers.blur(0) + 1e-12 * exact
}

test "a cost is never further off than the blur, as items come and go" (seed: Int) {
  var rng = random.new(seed)
  world = World.of_each_kind(seed)
  points = Points.of(world.items, world.options.standardize)
  var centers = Centers.of(points, [0], 1), members: List<Size> = [0]
  for _ in 0..30 {
    item = rng.below(world.items.size)
    check_blur(world, centers, points, members, item)
    if members.size > 1 and rng.chance(0.5) {
      centers.remove(0, members.swap_remove(rng.below(members.size)), points)
    } else {
      centers.add(0, item, points)
      members.push(item)
    }
  }
}

test "the blur covers the rounding that builds up in a large group" {
  items = List.filled_by(100_000, item => Item { features: [if item == 0 { 0.0 } else { 0.1 }] })
  world = World { items, links: [], options: Options {}, kind: :near_zero, units: [1.0] }
  points = Points.of(items)
  centers = Centers.of(points, List.filled(items.size, 0), 1)
  check_blur(world, centers, points, List.filled_by(items.size, item => item), 1)
}
