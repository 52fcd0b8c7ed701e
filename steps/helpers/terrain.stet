// All that's known about the map. Every step from merging on takes it in this one shape.
//
// The lemmas name its parts instead, since they say nothing of the points, and reassigning has to
// judge a request before it spends time on those.
import ../../regions { Item, Link, Options }
import ../touching { Neighbors, find_neighbors }
import ./points { Points }

// The barriers have done their work in `neighbors`, so `options` has none. The other large parts
// are borrowed or shared, so a Terrain is cheap to copy.
pub data Terrain {
  items: [Item],
  points: Frozen<Points>,
  neighbors: Frozen<Neighbors>,
  options: Options,
}

pub fn Terrain.of(items: [Item], links: [Link], options: Options) -> Terrain {
  from items

  Terrain.new(items, find_neighbors(items.size, links, options.barriers), options)
}

pub fn Terrain.new(items: [Item], take neighbors: Neighbors, options: Options) -> Terrain {
  from items

  Terrain {
    items,
    points: Frozen.of(Points.of(items, options.standardize)),
    neighbors: Frozen.of(neighbors),
    options: Options { ..options, barriers: [] },
  }
}

pub fn Terrain.without_maximum(self) -> Terrain {
  Terrain { ..self, options: Options { ..@options, max_weight: none } }
}

pub fn Terrain.weight(self, members: [Size]) -> Int { members.sum(item => @items[item].weight) }

// How long it takes to look at these items and their links.
pub fn Terrain.work(self, members: [Size]) -> Int { members.sum(item => 1 + @neighbors[item].size) }

// What some items add up to. In `load` an item counts for no more than the maximum weight, and in
// `credit` for no more than the minimum, since however heavy it is it only fills one region.
pub data Tally { size: Int = 0, load: Int = 0, credit: Int = 0 }

pub fn Tally.plus(self, other: Tally) -> Tally {
  Tally { size: @size + other.size, load: @load + other.load, credit: @credit + other.credit }
}

pub fn Tally.minus(self, other: Tally) -> Tally {
  Tally { size: @size - other.size, load: @load - other.load, credit: @credit - other.credit }
}

pub fn Terrain.tally(self, members: [Size]) -> Tally {
  var tally = Tally { size: members.size }
  for item in members {
    tally.load += min(@items[item].weight, @max_weight())
    tally.credit += min(@items[item].weight, @options.min_weight)
  }

  tally
}

fn Terrain.max_weight(self) -> Int { @options.max_weight else Int.max_value() }

// The minimums allow no more regions than this, even if every item touched every other.
pub fn Terrain.most_regions(self, tally: Tally) -> Int {
  by_size = tally.size / max(@options.min_size, 1)
  if @options.min_weight == 0 { by_size } else { min(by_size, tally.credit / @options.min_weight) }
}

// The maximum allows no fewer regions than this.
pub fn Terrain.fewest_regions(self, tally: Tally) -> Int {
  if tally.load == 0 { 1 } else { tally.load.ceil_div(@max_weight()) }
}

// `most_regions`, before it's rounded.
pub fn Terrain.room(self, tally: Tally) -> F64 {
  by_size = F64(tally.size) / F64(max(@options.min_size, 1))
  if @options.min_weight == 0 { return by_size }
  min(by_size, F64(tally.credit) / F64(@options.min_weight))
}

// `fewest_regions`, before it's rounded.
pub fn Terrain.need(self, tally: Tally) -> F64 {
  if tally.load == 0 { 0.0 } else { F64(tally.load) / F64(@max_weight()) }
}

// How far one region would be above the maximum, apart from what its heavy items are by themselves.
pub fn Terrain.excess(self, tally: Tally) -> Int { max(tally.load - @max_weight(), 0) }
