import ../../regions { Link, grid_links, group }
import ../../tests/model { World }
import ../touching { find_neighbors }
import ./necks { find_necks }

// Whether the middle cell of a square picture can leave the cells that are drawn like it.
fn middle_can_leave(rows: [Str]) -> Bool {
  labels: List<Size> = rows.join("").bytes.map(cell => Int(cell))
  var detours = Detours.new(labels.size)
  neighbors = find_neighbors(labels.size, grid_links(rows.size, rows.size), [])
  detours.can_leave(labels.size / 2, labels, neighbors)
}

test "a tip, a corner and an inner cell can leave" {
  expect middle_can_leave(["...", "##.", "..."])
  expect middle_can_leave(["##.", "##.", "..."])
  expect middle_can_leave(["###", "###", "###"])
}

test "a neck can't leave" {
  expect not middle_can_leave(["#.#", "###", "#.#"])
  expect not middle_can_leave(["##.", "##.", ".#."])
  expect not middle_can_leave(["##.", "###", ".##"])
}

test "a cell of a ring can leave, however far it is around" {
  expect middle_can_leave(["#####", "#...#", "#####", ".....", "....."])
  expect not middle_can_leave(["##.##", "#...#", "#####", ".....", "....."])
}

test "a search gives up when it's out of turns" {
  // In a ring of 20, the two searches meet on the 18th turn.
  neighbors = find_neighbors(20, grid_links(20, 1) + [(0, 19)], [])
  var detours = Detours.new(20)
  max_turns = each(0..25)
  expect detours.can_leave(0, List.filled(20, 0), neighbors, max_turns) == (max_turns >= 18)
}

test "all of a hub's links are followed, over several turns" {
  // Items 1 and 2 are hubs that both touch 0. The last of 1's spokes may lead to 2.
  spokes: List<Link> = List.filled_by(60, spoke => (1 + spoke % 2, 3 + spoke))
  has_detour = each(false, true)
  links = spokes + [(0, 1), (0, 2), (61, if has_detour { 62 } else { 61 })]
  var detours = Detours.new(63)
  expect detours.can_leave(0, List.filled(63, 0), find_neighbors(63, links, [])) == has_detour
}

test "it and find_necks agree with a search of the whole region" (seed: Int) {
  world = World.random(seed)
  grouping = group(world.items, world.links, world.options)
  labels: List<Size> = grouping.places.map(place => match place {
    :region(number) => number
    :island(number) => grouping.regions.size + number
  })

  neighbors = find_neighbors(labels.size, world.links, world.options.barriers)
  necks = find_necks(labels, neighbors)
  var detours = Detours.new(labels.size)
  for region in grouping.regions {
    for item in region.members {
      rest = region.members.filter(other => other != item)
      stays_whole = rest.is_empty() or world.is_connected(rest)
      expect detours.can_leave(item, labels, neighbors) == stays_whole
      expect necks[item] == not stays_whole
    }
  }
}
