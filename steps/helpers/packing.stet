// Cuts an area into many regions, each as small as the minimums allow.
//
// It works inward from the tips of a tree of links, and cuts off each piece as soon as it
// qualifies. No division of that tree has more pieces, and none of them can be parted at one link.
// An area with no loops has no other tree, so there it's the most possible.
import ./drafting { Draft }
import ./sweeps { Sweeper }
import ./terrain { Terrain }

// Leaves no overweight region that one cut link would part into two that qualify.
pub fn pack_overweight(edit draft: Draft, edit sweeper: Sweeper, terrain: Terrain) {
  for label in draft.regions() {
    if terrain.options.is_overweight(terrain.weight(draft.members[label])) {
      pack_pool([label], edit draft, edit sweeper, terrain)
    }
  }
}

// Packs the area of these regions afresh, if that makes more of them.
pub fn pack_pool(pool: [Size], edit draft: Draft, edit sweeper: Sweeper, terrain: Terrain) {
  area = draft.area(pool)
  pieces = pack(area, area.min() else panic("no region is empty"), edit sweeper, terrain)
  if pieces.size > pool.size { draft.replace(pool, pieces, terrain) }
}

// The area has to be connected, and meet the minimums.
fn pack(area: [Size], start: Size, edit sweeper: Sweeper, terrain: Terrain) -> List<List<Size>> {
  sweep = sweeper.deep(area, start, terrain)
  var weights = sweep.items.map(item => terrain.items[item].weight)
  var sizes = List.filled(area.size, 1)
  for at in reverse 1..area.size {
    if terrain.options.qualifies(weights[at], sizes[at]) { continue }
    weights[sweep.parents[at]] += weights[at]
    sizes[sweep.parents[at]] += sizes[at]
  }

  var pieces: List<List<Size>> = [[start]], numbers: List<Size> = [0], beside_first = List<Size>()
  for at in 1..area.size {
    var number = numbers[sweep.parents[at]]
    if terrain.options.qualifies(weights[at], sizes[at]) {
      if number == 0 { beside_first.push(pieces.size) }
      number = pieces.size
      pieces.push([])
    }

    numbers.push(number)
    pieces[number].push(sweep.items[at])
  }

  // The first piece is whatever was left over.
  if not terrain.options.qualifies(weights[0], sizes[0]) {
    lightest = beside_first.min_by(number => terrain.weight(pieces[number]))
      else panic("the whole area qualifies")
    rest = pieces.swap_remove(lightest)
    pieces[0].append(rest)
  }

  pieces
}
