import ../regions { Item, Options, grid_links }
import ../tests/model { World }
import ./helpers/goals { Balance, Fewer, More, Split }
import ./merging { merge }

type GoalName = split | balance | more | fewer

fn redraw_for(
  partition: Partition,
  goal: GoalName,
  terrain: Terrain,
  max_work: Int? = none,
) -> List<Size>? {
  match goal {
    :split => redraw(partition, Split {}, terrain, max_work)
    :balance => redraw(partition, Balance {}, terrain, max_work)
    :more => redraw(partition, More {}, terrain, max_work)
    :fewer => redraw(partition, Fewer {}, terrain, max_work)
  }
}

// Merging would mend a bad plan, so the tests of whole answers mightn't notice one.
test "a plan's regions are connected, meet the minimums and are closer to the goal" (seed: Int) {
  world = World.random(seed).with_count(seed).with_maximum(seed)
  World { items, links, options, .. } = world
  terrain = Terrain.of(items, links, options)
  merged = merge(terrain)
  goal = each(GoalName.all)
  plan = redraw_for(merged, goal, terrain) else return

  before = merged.members()
  after = List<Size>.filled_by(items.size, item => item).group_by(item => plan[item]).values()
  expect after.all(members => world.is_connected(members))
  expect after.all(members => world.is_enough(members) or before.has(members))

  (some(wanted), some(maximum)) =
    (options.region_count, options.max_weight) else panic("both are set")
  excess =
    [before, after].map(groups => groups.sum(members => max(world.weight(members) - maximum, 0)))
  match goal {
    :split => expect after.size >= before.size and excess[1] <= excess[0]
    :balance => expect after.size == before.size and excess[1] < excess[0]
    :more => expect after.size > before.size
    :fewer => {
      expect after.size < before.size and excess[1] <= excess[0]
      expect after.count(members => world.is_enough(members)) >= wanted
    }
  }
}

test "a search that runs out of work divides the whole map afresh" {
  items = List.filled_by(400, cell => Item { features: [F64(cell * cell % 7)] })
  options = Options { min_weight: 40, max_weight: 60, region_count: 8 }
  terrain = Terrain.of(items, grid_links(20, 20), options)

  // Bands of two rows, of which the last takes all that's left.
  (goal, bands) =
    each((GoalName.split, 1), (GoalName.more, 2), (GoalName.balance, 8), (GoalName.fewer, 10))
  labels = List<Size>.filled_by(400, cell => min(cell / 40, bands - 1))
  plan = try redraw_for(Partition.of(labels), goal, terrain, max_work: 0)
  found = Partition.of(plan).members()
  expect found.size == 8 and found.all(members => 40 <= members.size <= 60)
}
