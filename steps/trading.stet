// Moves border items between regions, one at a time, for as long as that lowers the variation.
import math
import ../regions { Item, Options }
import ./centers { Centers }
import ./detours { Detours }
import ./necks { find_necks }
import ./partition { Partition }
import ./points { Points }
import ./touching { Neighbors }
import ./wholeness { are_whole, is_mutual }

// An item only moves if it would add less than this fraction of the variation that it adds now.
// Otherwise rounding could pass it back and forth between two regions that suit it equally well.
const clear_gain = 1.0 - 1e-9

type Trader { labels: List<Size>, weights: List<Int>, centers: Centers, detours: Detours }

pub fn trade(
  items: [Item],
  points: Points,
  neighbors: Neighbors,
  partition: Partition,
  options: Options,
) -> Partition {
  proved require is_mutual(neighbors) and are_whole(partition.labels, neighbors)
  claim are_whole(result.labels, neighbors)

  var trader = Trader.new(items, points, partition), passes = 0
  var variations = trader.centers.variations(points, trader.labels)
  while passes != options.max_passes {
    invariant are_whole(trader.labels, neighbors)

    passes += 1

    // Leaving necks alone only saves time, since a search takes longest to refuse one. If a move
    // frees one of them, there's another pass.
    for item, is_neck in find_necks(trader.labels, neighbors) {
      if not is_neck { trader.try_moving(item, items, points, neighbors, options) }
    }

    // Starting afresh keeps rounding errors from building up. It also makes the total depend on
    // the labels alone, so while it keeps falling no arrangement can come back, and the loop ends.
    trader.centers = Centers.of(points, trader.labels, partition.count)
    before = replace(edit variations, trader.centers.variations(points, trader.labels))
    if not has_lower_total(variations, before) { break }
  }

  Partition.of(trader.labels)
}

// This is exact, so that one region's huge variation can't hide the gains of the others.
fn has_lower_total(after: [F64], before: [F64]) -> Bool {
  var change = math.ExactSum.new()
  change.add_all(after)
  for variation in before { change.add(-variation) }
  change.value() < 0.0
}

fn Trader.new(items: [Item], points: Points, partition: Partition) -> Trader {
  var weights = List.filled(partition.count, 0)
  for item, label in partition.labels { weights[label] += items[item].weight }

  Trader {
    labels: partition.labels,
    weights,
    centers: Centers.of(points, partition.labels, partition.count),
    detours: Detours.new(items.size),
  }
}

// Moves the item to a region that suits it better, if its own can do without it.
fn Trader.try_moving(
  edit self,
  item: Size,
  items: [Item],
  points: Points,
  neighbors: Neighbors,
  options: Options,
) {
  proved require is_mutual(neighbors) and are_whole(@labels, neighbors)
  claim are_whole(@labels, neighbors)

  from = @labels[item]
  if neighbors[item].all(neighbor => @labels[neighbor] == from) { return }
  weight = items[item].weight
  size_left = @centers.sizes[from] - 1
  if size_left == 0 or not options.qualifies(@weights[from] - weight, size_left) { return }

  point = points.row(item)
  to = @better_region(from, point, neighbors[item]) else return
  if not @detours.can_leave(item, @labels, neighbors) { return }

  spec before = @labels
  @labels[item] = to
  proof wholeness.move_keeps_whole(before, @labels, neighbors, item, to)
  @weights[from] -= weight
  @weights[to] += weight
  @centers.remove(from, point)
  @centers.add(to, point)
}

// The neighbor's region in which the point would add the least variation, if that beats its own.
fn Trader.better_region(self, own: Size, point: [F64], neighbors: [Size]) -> Size? {
  claim if result is some(other) {
    other != own and any n in neighbors { @labels.get(n) == other }
  }

  var best: Size? = none, best_cost = @centers.cost_of_keeping(own, point) * clear_gain
  for neighbor in neighbors {
    other = @labels[neighbor]
    if other == own { continue }
    cost = @centers.cost_of_adding(other, point)
    if cost < best_cost {
      best = other
      best_cost = cost
    }
  }

  best
}
