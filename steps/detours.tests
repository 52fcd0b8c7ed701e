import ../regions { grid_links, group }
import ../tests/model { World }
import ./touching { find_neighbors }

// Whether the middle cell of a square picture can leave the cells that are drawn like it.
fn middle_can_leave(rows: [Str]) -> Bool {
  labels: List<Size> = rows.join("").bytes.map(cell => Int(cell))
  var detours = Detours.new(labels.size)
  neighbors = find_neighbors(labels.size, grid_links(rows.size, rows.size), [])
  detours.can_leave(labels.size / 2, labels, neighbors)
}

test "a tip, a corner and an inner cell can leave" {
  expect middle_can_leave(["...", "##.", "..."])
  expect middle_can_leave(["##.", "##.", "..."])
  expect middle_can_leave(["###", "###", "###"])
}

test "a neck can't leave" {
  expect not middle_can_leave(["#.#", "###", "#.#"])
  expect not middle_can_leave(["##.", "##.", ".#."])
  expect not middle_can_leave(["##.", "###", ".##"])
}

test "a cell of a ring can leave, however far it is around" {
  expect middle_can_leave(["#####", "#...#", "#####", ".....", "....."])
  expect not middle_can_leave(["##.##", "#...#", "#####", ".....", "....."])
}

test "it agrees with a search of the whole region" (seed: Int) {
  world = World.random(seed)
  grouping = group(world.items, world.links, world.options)
  labels: List<Size> = grouping.places.map(place => match place {
    :region(number) => number
    :island(number) => grouping.regions.size + number
  })

  neighbors = find_neighbors(labels.size, world.links, world.options.barriers)
  var detours = Detours.new(labels.size)
  for region in grouping.regions {
    for item in region.members {
      rest = region.members.filter(other => other != item)
      expect detours.can_leave(item, labels, neighbors)
        == (rest.is_empty() or world.is_connected(rest))
    }
  }
}
