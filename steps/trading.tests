import ../regions { Link, grid_links }
import ../tests/model { World }
import ./merging { merge }
import ./touching { find_neighbors }

fn traded(values: [F64], links: [Link], labels: [Size], min_size: Int) -> List<Size> {
  items = values.map(value => Item { features: [value] })
  neighbors = find_neighbors(items.size, links, [])
  trade(items, Points.of(items), neighbors, Partition.of(labels), Options { min_size }).labels
}

test "a border moves to where the values change, over several passes" {
  values = [0.0, 0.0, 9.0, 9.0, 9.0, 9.0, 9.0]
  expect traded(values, grid_links(7, 1), [0, 0, 0, 0, 0, 1, 1], 2) == [0, 0, 1, 1, 1, 1, 1]
}

test "a region keeps an item that it needs for its minimum" {
  values = [0.0, 0.0, 9.0, 9.0, 9.0, 9.0, 9.0]
  expect traded(values, grid_links(7, 1), [0, 0, 0, 0, 1, 1, 1], 3) == [0, 0, 0, 1, 1, 1, 1]
}

test "a region keeps an item that holds it together" {
  values = [0.0, 9.0, 0.0, 9.0]
  links: List<Link> = [(0, 1), (1, 2), (1, 3)]
  expect traded(values, links, [0, 0, 0, 1], 1) == [0, 0, 0, 1]
  expect traded(values, links + [(0, 2)], [0, 0, 0, 1], 1) == [0, 1, 0, 1]
}

test "an item that suits two regions equally stays where it is" {
  expect traded([0.1, 0.2, 0.3], grid_links(3, 1), [0, 0, 1], 1) == [0, 0, 1]
  expect traded([0.1, 0.2, 0.3], grid_links(3, 1), [0, 1, 1], 1) == [0, 1, 1]
}

test "a huge variation in one region doesn't stop the others from trading" {
  values = [0.0, 0.0, 9.0, 9.0, 9.0, 9.0, 9.0, 1e50, -1e50]
  expect traded(values, grid_links(7, 1) + [(7, 8)], [0, 0, 0, 0, 0, 1, 1, 2, 2], 2)
    == [0, 0, 1, 1, 1, 1, 1, 2, 2]
}

fn members_of(labels: [Size], label: Size) -> List<Size> {
  List<Size>.filled_by(labels.size, item => item).filter(item => labels[item] == label)
}

// Checks that each move lowers the variation, and leaves both regions whole and large enough.
fn check_each_move(world: World) {
  World { items, links, options, .. } = world
  points = Points.of(items)
  neighbors = find_neighbors(items.size, links, options.barriers)
  var trader = Trader.new(items, points, merge(items, points, neighbors, options))
  for step in 0..3 * items.size {
    item = step % items.size
    before = copy trader.labels
    has_moved = trader.try_moving(item, items, points, neighbors, options)
    expect has_moved == (trader.labels != before)
    if not has_moved { continue }

    changed = [before[item], trader.labels[item]]
    now = changed.map(label => members_of(trader.labels, label))
    expect now.all(members => world.is_connected(members) and world.is_enough(members))
    expect now.sum(members => world.variation(members))
      < changed.sum(label => world.variation(members_of(before, label)))
  }
}

test "each move lowers the variation, and leaves both regions whole and large enough" (seed: Int) {
  check_each_move(World.random(seed))
}

test "an item doesn't move for a gain that's only rounding" {
  check_each_move(World.random(-6158386547088296960))
}
