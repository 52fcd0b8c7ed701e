// Cuts a map with no loops into as few pieces as the maximum allows, paying no heed to values.
//
// It works inward from the tips of a tree of links. Each item keeps as many of its branches as fit,
// lightest first, and the rest are cut off. No division of that tree has fewer pieces. This is
// Kundu and Misra's method.
import ./helpers/drafting { Draft }
import ./helpers/partition { Partition }
import ./helpers/sweeps { Sweeper }
import ./helpers/terrain { Terrain }

// A plan with no overweight region, and no more regions than the count. If the map has no loops and
// each item meets the minimums by itself, this only returns none if there's no such plan.
pub fn fit(partition: Partition, terrain: Terrain) -> List<Size>? {
  Terrain { items, neighbors, options, .. } = terrain
  wanted = try options.region_count
  if items.any(
    item => not options.qualifies(item.weight, 1) or options.is_overweight(item.weight)
  ) {
    return none
  }

  var draft = Draft.of(partition, terrain), sweeper = Sweeper.new(items.size)
  parts = draft.parts(terrain)
  has_loop = neighbors.sum(list => list.size) / 2 > items.size - parts.size
  if has_loop { return none }

  for part in parts {
    draft.replace(part, fit_tree(draft.area(part), edit sweeper, terrain), terrain)
  }

  if draft.count <= wanted { draft.plan() } else { none }
}

fn fit_tree(area: [Size], edit sweeper: Sweeper, terrain: Terrain) -> List<List<Size>> {
  sweep = sweeper.deep(area, area[0], terrain)
  var weights = sweep.items.map(item => terrain.items[item].weight)
  var branches = List.filled(area.size, List<Size>()), is_kept = List.filled(area.size, false)
  for at in reverse 0..area.size {
    for branch in branches[at].take().sorted_by(branch => weights[branch]) {
      if terrain.options.is_overweight(weights[at] + weights[branch]) { break }
      weights[at] += weights[branch]
      is_kept[branch] = true
    }

    if at > 0 { branches[sweep.parents[at]].push(at) }
  }

  var pieces = List<List<Size>>(), numbers = List<Size>()
  for at, item in sweep.items {
    number = if is_kept[at] { numbers[sweep.parents[at]] } else { pieces.size }
    if number == pieces.size { pieces.push([]) }
    numbers.push(number)
    pieces[number].push(item)
  }

  pieces
}
