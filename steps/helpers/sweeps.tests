import ../../regions { group }
import ../../tests/model { World }

type Kind = deep | wide | alike

test "every branch is connected, and so is the rest of its area" (seed: Int) {
  (world, kind) = (World.random(seed), each(Kind.all))
  World { items, links, options, .. } = world
  terrain = Terrain.of(items, links, options)
  var sweeper = Sweeper.new(items.size)
  for region in group(items, links, options).regions {
    area = region.members
    start = area[seed.floor_mod(area.size)]
    sweep = match kind {
      :deep => sweeper.deep(area, start, terrain)
      :wide => sweeper.wide(area, sweeper.farthest(area, start, terrain), terrain)
      :alike => sweeper.alike(area, start, terrain)
    }

    expect sweep.items.sorted() == area

    var branches: List<List<Size>> = sweep.items.map(item => [item])
    for at in reverse 1..area.size {
      branch = branches[at].take()
      expect world.is_connected(branch)
        and world.is_connected(area.filter(it => not branch.has(it)))
      expect sweep.sides(at).0.sorted() == branch.sorted()
      branches[sweep.parents[at]].extend(branch)
    }

    expect branches[0].sorted() == area
  }
}
