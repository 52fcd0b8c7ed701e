import random
import ../../regions { grid_links }
import ../../tests/model { World }
import ../touching { find_neighbors }

// Each cell of the picture is drawn as its label.
fn broken_in(rows: [Str]) -> Size? {
  labels: List<Size> = rows.join("").bytes.map(cell => Int(cell - '0'))
  neighbors = find_neighbors(labels.size, grid_links(rows[0].size, rows.size), [])
  find_broken(Partition.of(labels), neighbors)
}

test "a ring is in one piece, and cells that only share a corner aren't" {
  expect broken_in(["000", "010", "000"]) is none
  expect broken_in(["001", "012"]) == 1
  expect broken_in(["01", "10"]) == 0
  expect broken_in([""]) is none
}

test "the broken group is the first that the model finds" (seed: Int) {
  var rng = random.new(seed)
  world = World.random(seed)
  count = world.items.size

  // Short runs of items are often connected.
  partition = Partition.of(List<Size>.filled_by(count, item => max(0, item - rng.below(2))))
  expect find_broken(partition, find_neighbors(count, world.links, world.options.barriers))
    == partition.members().find_where(members => not world.is_connected(members))
}
