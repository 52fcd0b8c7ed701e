// Cuts an area into many regions, each as small as the minimums allow.
//
// It works inward from the tips of a tree of links, and cuts off each piece as soon as it
// qualifies. No division of that tree has more pieces, and none of them can be parted at one link.
// An area with no loops has no other tree, so there it's the most possible.
import ./sweeps { Sweeper }
import ./terrain { Terrain }

// The area has to be connected, and meet the minimums.
pub fn pack(
  area: [Size],
  start: Size,
  edit sweeper: Sweeper,
  terrain: Terrain,
) -> List<List<Size>> {
  sweep = sweeper.deep(area, start, terrain)
  var weights = sweep.items.map(item => terrain.items[item].weight)
  var sizes = List.filled(area.size, 1)
  for at in reverse 1..area.size {
    if terrain.options.qualifies(weights[at], sizes[at]) { continue }
    weights[sweep.parents[at]] += weights[at]
    sizes[sweep.parents[at]] += sizes[at]
  }

  var pieces: List<List<Size>> = [[start]], numbers: List<Size> = [0], beside_first = List<Size>()
  for at in 1..area.size {
    var number = numbers[sweep.parents[at]]
    if terrain.options.qualifies(weights[at], sizes[at]) {
      if number == 0 { beside_first.push(pieces.size) }
      number = pieces.size
      pieces.push([])
    }

    numbers.push(number)
    pieces[number].push(sweep.items[at])
  }

  // The first piece is whatever was left over.
  if not terrain.options.qualifies(weights[0], sizes[0]) {
    lightest = beside_first.min_by(number => terrain.weight(pieces[number]))
      else panic("the whole area qualifies")
    rest = pieces.swap_remove(lightest)
    pieces[0].append(rest)
  }

  pieces
}
