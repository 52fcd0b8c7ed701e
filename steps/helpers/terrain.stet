// All that's known about the map, for the code that plans new regions.
import ../../regions { Item, Options }
import ../touching { Neighbors }
import ./points { Points }

pub data Terrain {
  items: [Item],
  points: read Points,
  neighbors: read Neighbors,
  options: read Options,
}

pub fn Terrain.weight(self, members: [Size]) -> Int { members.sum(item => @items[item].weight) }

// How long it takes to look at these items and their links.
pub fn Terrain.work(self, members: [Size]) -> Int { members.sum(item => 1 + @neighbors[item].size) }

// What some items add up to. In `load` an item counts for no more than the maximum weight, and in
// `credit` for no more than the minimum, since however heavy it is it only fills one region.
pub data Tally { size: Int = 0, load: Int = 0, credit: Int = 0 }

pub fn Tally.plus(self, other: Tally) -> Tally {
  Tally { size: @size + other.size, load: @load + other.load, credit: @credit + other.credit }
}

pub fn Tally.minus(self, other: Tally) -> Tally {
  Tally { size: @size - other.size, load: @load - other.load, credit: @credit - other.credit }
}

pub fn Terrain.tally(self, members: [Size]) -> Tally {
  var tally = Tally { size: members.size }
  for item in members {
    tally.load += min(@items[item].weight, @max_weight())
    tally.credit += min(@items[item].weight, @options.min_weight)
  }

  tally
}

fn Terrain.max_weight(self) -> Int { @options.max_weight else Int.max_value() }

// The minimums allow no more regions than this, even if every item touched every other.
pub fn Terrain.most_regions(self, tally: Tally) -> Int {
  by_size = tally.size / max(@options.min_size, 1)
  if @options.min_weight == 0 { by_size } else { min(by_size, tally.credit / @options.min_weight) }
}

// The maximum allows no fewer regions than this.
pub fn Terrain.fewest_regions(self, tally: Tally) -> Int {
  if tally.load == 0 { 1 } else { tally.load.ceil_div(@max_weight()) }
}

// `most_regions`, before it's rounded.
pub fn Terrain.room(self, tally: Tally) -> F64 {
  by_size = F64(tally.size) / F64(max(@options.min_size, 1))
  if @options.min_weight == 0 { return by_size }
  min(by_size, F64(tally.credit) / F64(@options.min_weight))
}

// `fewest_regions`, before it's rounded.
pub fn Terrain.need(self, tally: Tally) -> F64 {
  if tally.load == 0 { 0.0 } else { F64(tally.load) / F64(@max_weight()) }
}

// How far one region would be above the maximum, apart from what its heavy items are by themselves.
pub fn Terrain.excess(self, tally: Tally) -> Int { max(tally.load - @max_weight(), 0) }
