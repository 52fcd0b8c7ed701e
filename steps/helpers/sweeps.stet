// Finds many ways to cut a connected area in two, all at once.
//
// A sweep spreads over the area from one item. What it has yet to reach falls into connected
// pockets, and an item's *branch* is the pocket that it was in just before it was reached. Branches
// nest, so they form a tree. Each is connected, and so is the rest of the area, since every other
// pocket touches what had been reached.
import ./terrain { Terrain }

// `items` are in the order that they were reached. `parents` has, for each position but the first,
// the earlier one whose branch is the next larger.
pub type Sweep { pub readonly items: List<Size>, pub readonly parents: List<Size> }

// The items in the branch at this position, and the rest.
pub fn Sweep.sides(self, head: Size) -> (List<Size>, List<Size>) {
  var is_inside = List.filled(@items.size, false), branch = List<Size>(), rest = List<Size>()
  for at, item in @items {
    is_inside[at] = at == head or is_inside[@parents[at]]
    if is_inside[at] { branch.push(item) } else { rest.push(item) }
  }

  (branch, rest)
}

// Scratch space, which is kept between calls so that a small area takes a short time. `swept` is
// the total work of its sweeps.
pub type Sweeper { positions: List<Int>, pub readonly swept: Int = 0 }

const outside = -2
const unreached = -1
const queued = -3

pub fn Sweeper.new(item_count: Size) -> Sweeper {
  Sweeper { positions: List.filled(item_count, outside) }
}

// Follows one path for as long as it can. In this kind of sweep, each item touches its parent.
pub fn Sweeper.deep(edit self, area: [Size], start: Size, terrain: Terrain) -> Sweep {
  for item in area { @positions[item] = unreached }
  var reached = List<Size>(), stack: List<Size> = [start]
  while stack.pop() is some(item) {
    if not @reach(item, edit reached) { continue }
    for _, neighbor in reverse terrain.neighbors[item] {
      if @positions[neighbor] == unreached { stack.push(neighbor) }
    }
  }

  @finish(reached, terrain)
}

// Spreads evenly in all directions.
pub fn Sweeper.wide(edit self, area: [Size], start: Size, terrain: Terrain) -> Sweep {
  @finish(@spread(area, start, terrain), terrain)
}

// An item that's as many links from the start as any.
pub fn Sweeper.farthest(edit self, area: [Size], start: Size, terrain: Terrain) -> Size {
  reached = @spread(area, start, terrain)
  for item in area { @positions[item] = outside }
  reached[area.size - 1]
}

fn Sweeper.spread(edit self, area: [Size], start: Size, terrain: Terrain) -> List<Size> {
  for item in area { @positions[item] = unreached }
  var reached = List<Size>()
  _ = @reach(start, edit reached)
  for next in 0..area.size {
    @look_ahead(reached, next, 4, terrain)
    item = reached[next]
    for neighbor in terrain.neighbors[item] { _ = @reach(neighbor, edit reached) }
  }

  reached
}

// Always takes the touching item whose features are most like the start's.
pub fn Sweeper.alike(edit self, area: [Size], start: Size, terrain: Terrain) -> Sweep {
  for item in area { @positions[item] = unreached }
  var reached = List<Size>(), queue = Heap<Waiting>(), time = 0
  queue.push(Waiting { distance: 0.0, time, item: start }, goes_first)
  while queue.pop(goes_first) is some(Waiting { item, .. }) {
    if queue.peek() is some(next) { terrain.neighbors[next.item].prefetch(0) }
    @positions[item] = reached.size
    reached.push(item)
    for neighbor in terrain.neighbors[item] {
      @positions.prefetch(neighbor)
      terrain.points.prefetch(neighbor)
    }

    for neighbor in terrain.neighbors[item] {
      if @positions[neighbor] != unreached { continue }
      @positions[neighbor] = queued
      terrain.neighbors.prefetch(neighbor)
      time += 1
      distance = terrain.points.distance(start, neighbor)
      queue.push(Waiting { distance, time, item: neighbor }, goes_first)
    }
  }

  @finish(reached, terrain)
}

type Waiting { distance: F64, time: Size, item: Size }

fn goes_first(a: Waiting, b: Waiting) -> Bool {
  (a.distance < b.distance) | ((a.distance == b.distance) & (a.time < b.time))
}

// A sweep of a large map spends most of its time waiting for memory. So this starts to fetch what
// will be read for the items that are one, two and three strides on.
inline fn Sweeper.look_ahead(self, items: [Size], at: Int, stride: Int, terrain: Terrain) {
  if items.get(at + 3 * stride) is some(item) { terrain.neighbors.prefetch(item) }
  if items.get(at + 2 * stride) is some(item) { terrain.neighbors[item].prefetch(0) }
  if items.get(at + stride) is some(item) {
    for neighbor in terrain.neighbors[item] { @positions.prefetch(neighbor) }
  }
}

// Says whether the item was still to be reached.
fn Sweeper.reach(edit self, item: Size, edit reached: List<Size>) -> Bool {
  if @positions[item] != unreached { return false }
  @positions[item] = reached.size
  reached.push(item)
  true
}

// Plays the sweep backward, so that each item unites the pockets that it touches.
fn Sweeper.finish(edit self, take items: List<Size>, terrain: Terrain) -> Sweep {
  var parents = List<Size>.filled(items.size, 0), heads = List<Size>.filled_by(items.size, at => at)
  for at, item in reverse items {
    @look_ahead(items, at, -4, terrain)
    @swept += 1 + terrain.neighbors[item].size
    for neighbor in terrain.neighbors[item] {
      var head = @positions[neighbor]
      while head > at {
        next = replace(edit heads[head], at)
        if next == head { parents[head] = at }
        head = next
      }
    }
  }

  for item in items { @positions[item] = outside }
  Sweep { items, parents }
}
