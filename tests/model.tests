// Random maps, and slow, obvious versions of the spec's terms. These call none of the package's
// code.
import random
import regions { Barrier, Item, Link, Options }

pub data World { items: List<Item>, links: List<Link>, options: Options }

// A grid of up to 7 by 7 with some links missing and others added. Half of the worlds have only a
// few different values, so that they're full of ties.
pub fn World.random(seed: Int) -> World {
  var rng = random.new(seed)
  width = 1 + rng.below(7)
  count = width * (1 + rng.below(7))
  feature_count = 1 + rng.below(3)
  has_ties = rng.chance(0.5)
  items = List.filled_by(count, _ => Item {
    features: List.filled_by(feature_count, _ => {
      if has_ties { F64(rng.below(3)) / 10.0 } else { rng.normal() * 10.0 }
    }),
    weight: rng.below(5),
  })

  var links = List<Link>()
  density = 0.5 + rng.float()
  for cell in 0..count {
    if (cell + 1) % width != 0 and rng.chance(density) { links.push((cell, cell + 1)) }
    if cell >= width and rng.chance(density) { links.push((cell, cell - width)) }
    if rng.chance(0.1) { links.push((cell, rng.below(count))) }
  }

  barriers = List.filled_by(rng.below(3), _ => {
    var barrier = Barrier { one_side: [], other_side: [] }
    for item in 0..count {
      side = rng.below(4)
      if side == 0 { barrier.one_side.push(item) }
      if side == 1 { barrier.other_side.push(item) }
    }

    barrier
  })

  options = Options { min_weight: rng.below(20), min_size: rng.below(5), barriers }
  World { items, links, options }
}

pub fn World.touch(self, a: Int, b: Int) -> Bool {
  a != b and (@links.has((a, b)) or @links.has((b, a))) and not @options.barriers.any(barrier => {
    (barrier.one_side.has(a) and barrier.other_side.has(b))
      or (barrier.one_side.has(b) and barrier.other_side.has(a))
  })
}

pub fn World.is_connected(self, members: [Size]) -> Bool {
  var reached: List<Size> = [members.first() else return false], next = 0
  while next < reached.size {
    for item in members {
      if not reached.has(item) and @touch(reached[next], item) { reached.push(item) }
    }

    next += 1
  }

  reached.size == members.size
}

pub fn World.weight(self, members: [Size]) -> Int { members.sum(item => @items[item].weight) }

pub fn World.is_enough(self, members: [Size]) -> Bool {
  @weight(members) >= @options.min_weight and members.size >= @options.min_size
}

pub fn World.values(self, members: [Size], feature: Int) -> List<F64> {
  members.map(item => @items[item].features[feature])
}

pub fn mean(values: [F64]) -> F64 { values.sum() / F64(values.size) }

pub fn variance(values: [F64]) -> F64 { mean(values.map(value => (value - mean(values)).powi(2))) }

pub fn World.squared_distance(self, a: Size, b: Size) -> F64 {
  List
    .filled_by(@items[a].features.size, feature => {
      (@items[a].features[feature] - @items[b].features[feature]).powi(2)
    })
    .sum()
}

// This goes by the distances between all pairs, so it shares no formula with the package.
pub fn World.variation(self, members: [Size]) -> F64 {
  members.sum(a => members.sum(b => @squared_distance(a, b))) / F64(2 * members.size)
}

pub fn is_close(a: F64, b: F64) -> Bool { (a - b).abs() <= 1e-9 * (1.0 + b.abs()) }
