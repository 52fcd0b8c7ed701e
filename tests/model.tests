// Random maps, and slow, obvious versions of the spec's terms. These call none of the package's
// code.
import math
import random
import regions { Barrier, Item, Link, Options }

// `units` says what a difference in each feature is divided by.
pub data World {
  items: List<Item>,
  links: List<Link>,
  options: Options,
  kind: Values,
  units: List<F64>,
}

// What a world's features look like.
pub type Values = near_zero | mixed_units | far_from_zero | tiny | with_outliers | wild

const extremes = [0.0, 1e-300, 1e-160, 0.1, 1e15, 1e15 + 0.125, -1e15, -3.4e38, 1e100, -1e100]

// A test that calls this runs once for each kind of values, with and without `standardize`.
pub fn World.of_each_kind(seed: Int) -> World {
  World.random(seed, each(Values.all), each(false, true))
}

// A grid of up to 7 by 7 with some links missing and others added. Half of the worlds have only a
// few different values, so that they're full of ties.
pub fn World.random(seed: Int, values: Values = :near_zero, standardize: Bool = false) -> World {
  var rng = random.new(seed)
  width = 1 + rng.below(7)
  count = width * (1 + rng.below(7))
  feature_count = 1 + rng.below(3)
  has_ties = rng.chance(0.5)
  var items = List.filled_by(count, _ => Item {
    features: List.filled_by(feature_count, _ => {
      if has_ties { F64(rng.below(3)) / 10.0 } else { rng.normal() * 10.0 }
    }),
    weight: rng.below(5),
  })

  var links = List<Link>()
  density = 0.5 + rng.float()
  for cell in 0..count {
    if (cell + 1) % width != 0 and rng.chance(density) { links.push((cell, cell + 1)) }
    if cell >= width and rng.chance(density) { links.push((cell, cell - width)) }
    if rng.chance(0.1) { links.push((cell, rng.below(count))) }
  }

  barriers = List.filled_by(rng.below(3), _ => {
    var barrier = Barrier { one_side: [], other_side: [] }
    for item in 0..count {
      side = rng.below(4)
      if side == 0 { barrier.one_side.push(item) }
      if side == 1 { barrier.other_side.push(item) }
    }

    barrier
  })

  options = Options { min_weight: rng.below(20), min_size: rng.below(5), barriers, standardize }
  units = List.filled_by(feature_count, feature => {
    column = disguised(items.map(item => item.features[feature]), values, edit rng)
    for item, value in column { items[item].features[feature] = value }
    if not standardize {
      1.0
    } else if is_constant(column) {
      F64.infinity()
    } else {
      deviation(column)
    }
  })

  World { items, links, options, kind: values, units }
}

// The maximum is often too low to meet, and now and then an item is heavier than it.
pub fn World.with_maximum(take self, seed: Int) -> World {
  var rng = random.stream(seed, 1)
  @options.max_weight = @options.min_weight + rng.below(1 + rng.below(40))
  if rng.chance(0.2) { @items[rng.below(@items.size)].weight = rng.below(100) }
  self
}

pub fn World.with_count(take self, seed: Int) -> World {
  var rng = random.stream(seed, 2)
  @options.region_count = 1 + rng.below(1 + rng.below(@items.size))
  self
}

// Turns one feature's values, which are near 0, into values of the given kind.
fn disguised(column: [F64], values: Values, edit rng: random.Rng) -> List<F64> {
  match values {
    :near_zero => column
    :mixed_units => {
      scale = (10.0).powi(rng.between(-6, 6))
      column.map(value => value * scale)
    }
    :far_from_zero => {
      base = (10.0).powi(rng.between(9, 16)) * if rng.chance(0.5) { 1.0 } else { -1.0 }
      column.map(value => base + value)
    }
    :tiny => {
      scale = (0.1).powi(rng.between(150, 170))
      column.map(value => value * scale)
    }
    :with_outliers => {
      outliers = rng.sample(extremes, 2)
      column.map(value => if rng.chance(0.15) { outliers[rng.below(2)] } else { value })
    }
    :wild => {
      choices = rng.sample(extremes, 3)
      column.map(_ => choices[rng.below(3)])
    }
  }
}

pub fn World.touch(self, a: Int, b: Int) -> Bool {
  a != b and (@links.has((a, b)) or @links.has((b, a))) and not @options.barriers.any(barrier => {
    (barrier.one_side.has(a) and barrier.other_side.has(b))
      or (barrier.one_side.has(b) and barrier.other_side.has(a))
  })
}

pub fn World.are_adjacent(self, these: [Size], those: [Size]) -> Bool {
  these.any(a => those.any(b => @touch(a, b)))
}

pub fn World.is_connected(self, members: [Size]) -> Bool {
  @reachable(members.first() else return false, members).size == members.size
}

// The members that can be reached from one of them, without going through any other item.
pub fn World.reachable(self, start: Size, members: [Size]) -> List<Size> {
  var reached: List<Size> = [start], next = 0
  while next < reached.size {
    for item in members {
      if not reached.has(item) and @touch(reached[next], item) { reached.push(item) }
    }

    next += 1
  }

  reached
}

pub fn World.weight(self, members: [Size]) -> Int { members.sum(item => @items[item].weight) }

pub fn World.is_enough(self, members: [Size]) -> Bool {
  @weight(members) >= @options.min_weight and members.size >= @options.min_size
}

pub fn World.is_too_heavy(self, members: [Size]) -> Bool {
  @weight(members) > (@options.max_weight else Int.max_value())
}

pub fn World.values(self, members: [Size], feature: Int) -> List<F64> {
  members.map(item => @items[item].features[feature])
}

// Whether `standardize` counts a feature as constant.
fn is_constant(values: [F64]) -> Bool {
  values.all(a => values.all(b => a == b or max(a.abs(), b.abs()) / (a - b).abs() >= 1e15))
}

pub fn mean(values: [F64]) -> F64 { values.sum() / F64(values.size) }

// This goes by the differences between all pairs, so a rounded mean can't spoil it.
pub fn deviation(values: [F64]) -> F64 {
  gaps = values.flat_map(a => values.map(b => a - b))
  widest = gaps.max() else 0.0
  if widest == 0.0 { return 0.0 }
  widest * (mean(gaps.map(gap => (gap / widest).powi(2))) / 2.0).sqrt()
}

pub fn World.squared_distance(self, a: Size, b: Size) -> F64 {
  List
    .filled_by(@items[a].features.size, feature => {
      ((@items[a].features[feature] - @items[b].features[feature]) / @units[feature]).powi(2)
    })
    .sum()
}

// This goes by the distances between all pairs, so it shares no formula with the package.
pub fn World.variation(self, members: [Size]) -> F64 {
  members.sum(a => members.sum(b => @squared_distance(a, b))) / F64(2 * members.size)
}

// How much the variation rises when two groups become one.
pub fn World.joining_cost(self, these: [Size], those: [Size]) -> F64 {
  @variation(these + those) - @variation(these) - @variation(those)
}

// The same for one item, but right to its last few digits even if the group's variation is huge.
pub fn World.precise_cost(self, item: Size, others: [Size]) -> F64 {
  squares = List.filled_by(@units.size, feature => {
    gaps = @values(others, feature).flat_map(value => [@items[item].features[feature], -value])
    (math.exact_sum(gaps) / @units[feature]).powi(2)
  })

  squares.sum() / F64(others.size * (others.size + 1))
}

// A variation under this has lost some of its digits, since its squares were too small for an F64.
pub const least_precise = 1e-290

// Whether a real gain may be lost in the last digits of a total, as it can beside an outlier, or
// a feature in much larger units.
pub fn World.may_hide_gain(self, before: F64, after: F64) -> Bool {
  @kind is not :near_zero | :far_from_zero
    and (after - before).abs() <= 1e-14 * max(before, least_precise)
}

// Whether a is within a billionth of b, or of `scale` if that's larger.
pub fn is_close(a: F64, b: F64, scale: F64 = 0.0) -> Bool {
  (a - b).abs() <= 1e-9 * max(b.abs(), scale)
}
