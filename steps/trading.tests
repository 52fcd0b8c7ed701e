import ../regions { Item, Link, Options, grid_links }
import ../tests/maps { row }
import ../tests/model { World }
import ./merging { merge }
import ./running { trade_and_split }

fn traded(
  values: [F64],
  links: [Link],
  labels: [Size],
  min_size: Int,
  max_passes: Size? = none,
) -> List<Size> {
  terrain = Terrain.of(row(values), links, Options { min_size, max_passes })
  trade_and_split(Partition.of(labels), terrain).labels
}

// The labels of a row that's cut in two.
fn split_at(border: Int, size: Size) -> List<Size> {
  List.filled_by(size, item => if item < border { 0 } else { 1 })
}

test "a border moves to where the values change, over several passes" {
  values = [0.0, 0.0, 9.0, 9.0, 9.0, 9.0, 9.0]
  expect traded(values, grid_links(7, 1), [0, 0, 0, 0, 0, 1, 1], 2) == [0, 0, 1, 1, 1, 1, 1]
}

test "max_passes is the number of passes" {
  // A pass goes from left to right, so it can only move this border one item to the left.
  values = List.filled(2, 0.0) + List.filled(30, 9.0)
  max_passes = each(0..40)
  expect traded(values, grid_links(32, 1), split_at(30, 32), 1, max_passes)
    == split_at(max(30 - max_passes, 2), 32)
}

test "a follow-up takes a border a long way, but its work is limited" {
  // This border needs about 3 turns for each item, which is more than one sweep allows.
  values = List.filled(2, 0.0) + List.filled(998, 9.0)
  expect traded(values, grid_links(1000, 1), split_at(990, 1000), 1, max_passes: 1)
    == split_at(2, 1000)

  terrain = Terrain.of(row(values), grid_links(1000, 1), Options {})
  var trader = Trader.new(Partition.of(split_at(990, 1000)), terrain)
  trader.follow_up(terrain, sweeps: 1)
  expect 980 < trader.labels.count(label => label == 0) < 990
}

test "an item goes to the region that suits it best, and not just to one that's better" {
  // Item 1 is far from its partner, and touches three regions that would all suit it better.
  others = each([6.0, 7.0, 9.0], [6.0, 9.0, 7.0], [9.0, 7.0, 6.0])
  links: List<Link> = [(0, 1), (1, 2), (1, 3), (1, 4)]
  labels = traded([0.0, 9.0] + others[..], links, [0, 0, 1, 2, 3], 1, max_passes: 1)
  expect labels[1] == labels[2 + (others.find(9.0) else panic("one of them is 9"))]
}

test "a region keeps an item that it needs for its minimum" {
  values = [0.0, 0.0, 9.0, 9.0, 9.0, 9.0, 9.0]
  expect traded(values, grid_links(7, 1), [0, 0, 0, 0, 1, 1, 1], 3) == [0, 0, 0, 1, 1, 1, 1]
}

test "a region keeps an item that holds it together" {
  values = [0.0, 9.0, 0.0, 9.0]
  links: List<Link> = [(0, 1), (1, 2), (1, 3)]
  expect traded(values, links, [0, 0, 0, 1], 1) == [0, 0, 0, 1]
  expect traded(values, links + [(0, 2)], [0, 0, 0, 1], 1) == [0, 1, 0, 1]
}

test "an item that suits two regions equally stays where it is" {
  expect traded([0.1, 0.2, 0.3], grid_links(3, 1), [0, 0, 1], 1) == [0, 0, 1]
  expect traded([0.1, 0.2, 0.3], grid_links(3, 1), [0, 1, 1], 1) == [0, 1, 1]
}

test "a move has to gain a billionth of what the item adds" {
  // The 1 adds 1/2 where it is, and would add (1 - lead)^2 / 2 on the right.
  (lead, labels) = each((0.4e-9, split_at(2, 3)), (0.6e-9, split_at(1, 3)))
  expect traded([0.0, 1.0, 2.0 - lead], grid_links(3, 1), [0, 0, 1], 1) == labels
}

test "a huge variation in one region doesn't stop the others from trading" {
  values = [0.0, 0.0, 9.0, 9.0, 9.0, 9.0, 9.0, 1e50, -1e50]
  expect traded(values, grid_links(7, 1) + [(7, 8)], [0, 0, 0, 0, 0, 1, 1, 2, 2], 2)
    == [0, 0, 1, 1, 1, 1, 1, 2, 2]
}

fn members_of(labels: [Size], label: Size) -> List<Size> {
  List<Size>.filled_by(labels.size, item => item).filter(item => labels[item] == label)
}

// Checks that each move lightens an overweight region or lowers the variation, overloads no region,
// and leaves both whole and large enough.
fn check_each_move(world: World) {
  World { items, links, options, .. } = world
  terrain = Terrain.of(items, links, options)
  var trader = Trader.new(merge(terrain), terrain)
  for step in 0..3 * items.size {
    item = step % items.size
    before = copy trader.labels
    has_moved = trader.try_moving(item, terrain)
    expect has_moved == (trader.labels != before)
    if not has_moved { continue }

    changed = [before[item], trader.labels[item]]
    now = changed.map(label => members_of(trader.labels, label))
    expect now.all(members => world.is_connected(members) and world.is_enough(members))
    if items[item].weight > 0 {
      expect not world.is_too_heavy(now[1])
      if world.is_too_heavy(members_of(before, changed[0])) { continue }
    }

    expect world.precise_cost(item, members_of(before, changed[1]))
      < world.precise_cost(item, now[0])

    was = changed.sum(label => world.variation(members_of(before, label)))
    total = now.sum(members => world.variation(members))
    expect total < was or world.may_hide_gain(was, total)
  }
}

test "each move lowers the variation, and leaves both regions whole and large enough" (seed: Int) {
  check_each_move(World.of_each_kind(seed))
}

test "only a move that lightens a region may raise the variation, and none overloads one" (
  seed: Int,
) {
  check_each_move(World.of_each_kind(seed).with_maximum(seed))
}

test "an item doesn't move for a gain that's only rounding" {
  check_each_move(World.random(-6158386547088296960))
}

test "a move that's too small to show in the total is still a real gain" {
  check_each_move(World.random(81604378628, :mixed_units))
  check_each_move(World.random(-1877597915222137, :with_outliers, standardize: true))
}

test "a follow-up that has time misses no move, and keeps the rules" (seed: Int) {
  world = World.of_each_kind(seed)
  World { items, links, options, .. } = world
  terrain = Terrain.of(items, links, options)
  merged = merge(terrain)
  var trader = Trader.new(merged, terrain)
  trader.overruns = each(0, max_overruns)
  trader.follow_up(terrain, sweeps: 1000)

  var before = 0.0, after = 0.0
  for label, was in merged.members() {
    now = members_of(trader.labels, label)
    expect world.is_connected(now) and (world.is_enough(now) or now == was)
    before += world.variation(was)
    after += world.variation(now)
  }

  expect after <= before or world.may_hide_gain(before, after)
  for item in 0..items.size {
    expect not trader.try_moving(item, terrain, max_turns: short_search)
  }
}

test "an overweight region is split as soon as a trade allows it" {
  // Item 3 weighs nothing, so it can join the first region, which then has enough items for two.
  items = [(0.0, 5), (0.0, 5), (0.0, 9), (0.0, 0), (9.0, 5), (9.0, 5)].map(
    ((value, weight)) => Item { features: [value], weight }
  )
  options = Options { min_size: 2, max_weight: 10, max_passes: each(1, none) }
  terrain = Terrain.of(items, grid_links(6, 1), options)
  expect trade_and_split(Partition.of(split_at(3, 6)), terrain).labels == [0, 0, 1, 1, 2, 2]
}
