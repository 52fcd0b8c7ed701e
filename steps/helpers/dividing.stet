// Divides an area into a given number of regions, by cutting it in two again and again.
//
// Both sides of a cut are always connected and meet the minimums. The number and the maximum are
// only aimed for.
import random { Rng }
import ./points { Points }
import ./sweeps { Sweep, Sweeper }
import ./terrain { Tally, Terrain }

// Cuts that follow the values leave less variation, but a compact side is easier to cut again.
// Where few cuts are possible, both tend to make the same ones each time, and `by_chance` doesn't.
pub type Style = by_value | compact | by_chance

// The branch at one position of a sweep is to become `inside` regions, and the rest `outside`.
type Cut { at: Size, inside: Int, outside: Int, flaws: Flaws, merit: F64 }

// Merit only decides between cuts that have the same flaws.
fn Cut.beats(self, other: Cut) -> Bool {
  if @flaws == other.flaws { @merit > other.merit } else { @flaws.beat(other.flaws) }
}

// In order of importance.
type Flaws {
  // By how many regions a side gets less than a quarter of them. Such cuts make slow progress.
  imbalance: Int,
  // How many of the regions neither side has room for.
  shortfall: Int,
  strain: F64,
}

fn Flaws.beat(self, other: Flaws) -> Bool {
  (@imbalance, @shortfall, @strain) < (other.imbalance, other.shortfall, other.strain)
}

// The area has to be connected, and meet the minimums. There may be fewer than `count` pieces.
pub fn divide(
  area: [Size],
  count: Int,
  style: Style,
  edit sweeper: Sweeper,
  edit rng: Rng,
  terrain: Terrain,
) -> List<List<Size>> {
  // Balanced cuts never go this deep. Around a hub there are none, and each takes off only a
  // little.
  max_depth = 8 + 3 * F64(count).log2().to_int_clamped(0, 64)
  var pieces = List<List<Size>>(), waiting: List<(List<Size>, Int, Int)> = [(copy area, count, 0)]
  while waiting.pop() is some((piece, share, depth)) {
    if share > 1
        and depth < max_depth
        and cut_in_two(piece, share, style, edit sweeper, edit rng, terrain) is some((sweep, cut)) {
      (branch, rest) = sweep.sides(cut.at)
      waiting.push((branch, cut.inside, depth + 1))
      waiting.push((rest, cut.outside, depth + 1))
    } else {
      pieces.push(piece)
    }
  }

  pieces
}

fn cut_in_two(
  area: [Size],
  count: Int,
  style: Style,
  edit sweeper: Sweeper,
  edit rng: Rng,
  terrain: Terrain,
) -> (Sweep, Cut)? {
  somewhere = area[rng.below(area.size)]
  var sweeps: List<Sweep> = [
    sweeper.wide(area, sweeper.farthest(area, somewhere, terrain), terrain),
  ]
  if style is :by_value {
    extreme = area.max_by(item => terrain.points.distance(item, somewhere)) else somewhere
    sweeps.push(sweeper.alike(area, extreme, terrain))
  }

  var best: (Sweep, Cut)? = none
  for sweep in take sweeps {
    cut = best_cut(sweep, count, style, edit rng, terrain) else continue
    if not (best is some((_, rival)) and rival.beats(cut)) { best = (sweep, cut) }
  }

  best
}

fn best_cut(sweep: Sweep, count: Int, style: Style, edit rng: Rng, terrain: Terrain) -> Cut? {
  var tallies = sweep.items.map(item => terrain.tally([item]))
  for at in reverse 1..tallies.size {
    tallies[sweep.parents[at]] = tallies[sweep.parents[at]].plus(tallies[at])
  }

  whole = Pressure.of(tallies[0], count, terrain)
  (comfort, merits) = match style {
    :by_value | :compact =>
      (whole.halfway_to_limits(), Merits.gains(branch_sums(sweep, terrain.points)))
    :by_chance => (at_limits, Merits.draws(tallies.map(_ => rng.float())))
  }

  var best: Cut? = none
  for at in 1..tallies.size {
    (branch, rest) = (tallies[at], tallies[0].minus(tallies[at]))
    (inside, outside) = share_out(count, branch, rest, whole, terrain) else continue
    flaws = Flaws {
      imbalance: max(count / 4 - min(inside, outside), 0),
      shortfall: count - inside - outside,
      strain: strain(branch, inside, comfort, terrain) + strain(rest, outside, comfort, terrain),
    }

    // Most cuts lose whatever their merit is, and that takes the longest to work out.
    if best is some(rival) and rival.flaws.beat(flaws) { continue }
    cut = Cut { at, inside, outside, flaws, merit: merits.of_cut(at, tallies, terrain.points) }
    if not (best is some(rival) and rival.beats(cut)) { best = cut }
  }

  best
}

// A cut's merit is how much it lowers the variation, or else a random draw for its position.
type Merits = gains(branch_sums: List<F64>) | draws(List<F64>)

fn Merits.of_cut(self, at: Size, tallies: [Tally], points: Points) -> F64 {
  match self {
    :gains(sums) => variation_gain(at, sums, tallies, points.width)
    :draws(draws) => draws[at]
  }
}

// For each position, a row that adds up how far its branch's items are from the first item. An
// item's features are all read at once, since a sweep jumps around in memory.
fn branch_sums(sweep: Sweep, points: Points) -> List<F64> {
  width = points.width
  var sums = List<F64>()
  sums.reserve(sweep.items.size * width)
  for at, item in sweep.items {
    if sweep.items.get(at + 8) is some(later) { points.prefetch(later) }
    for feature in 0..width { sums.push(points.gap(item, sweep.items[0], feature)) }
  }

  for at in reverse 1..sweep.items.size {
    parent = sweep.parents[at]
    for feature in 0..width { sums[parent * width + feature] += sums[at * width + feature] }
  }

  sums
}

// How much the variation falls if the branch at this position is parted from the rest.
fn variation_gain(at: Size, sums: [F64], tallies: [Tally], width: Size) -> F64 {
  (branch, rest) = (F64(tallies[at].size), F64(tallies.size - tallies[at].size))
  var gain = 0.0
  for feature, sum in sums[at * width..(at + 1) * width] {
    gap = sum / branch - (sums[feature] - sum) / rest
    gain += gap * gap * branch * rest / (branch + rest)
  }

  gain
}

// How close an area's average region would be to the maximum, and to the minimums. At 1 it's right
// at that limit.
type Pressure { fullness: F64, thinness: F64 }

const at_limits = Pressure { fullness: 1.0, thinness: 1.0 }

fn Pressure.of(tally: Tally, count: Int, terrain: Terrain) -> Pressure {
  Pressure {
    fullness: terrain.need(tally) / F64(count),
    thinness: F64(count) / terrain.room(tally),
  }
}

// A side that has to be cut again should use only half of the slack, since later cuts need some
// too.
fn Pressure.halfway_to_limits(self) -> Pressure {
  Pressure { fullness: (1.0 + @fullness) / 2.0, thinness: (1.0 + @thinness) / 2.0 }
}

// How many regions each side should become, if both meet the minimums.
fn share_out(
  count: Int,
  one: Tally,
  other: Tally,
  whole: Pressure,
  terrain: Terrain,
) -> (Int, Int)? {
  (most_one, most_other) = (terrain.most_regions(one), terrain.most_regions(other))
  if most_one == 0 or most_other == 0 { return none }

  // The shares go by whichever limit is tighter.
  fraction = if whole.fullness > whole.thinness {
    F64(one.load) / F64(one.load + other.load)
  } else {
    terrain.room(one) / (terrain.room(one) + terrain.room(other))
  }

  fair = (fraction * F64(count)).round().to_int_clamped(1, count - 1)
  share = min(max(fair, count - most_other), most_one)
  (share, min(count - share, most_other))
}

// How far a side is above the maximum, or past what's comfortable if it has to be cut again.
fn strain(side: Tally, count: Int, comfort: Pressure, terrain: Terrain) -> F64 {
  Pressure { fullness, thinness } = Pressure.of(side, count, terrain)
  if count == 1 { return max(fullness - 1.0, 0.0) }
  F64(count) * max(max(fullness - comfort.fullness, thinness - comfort.thinness), 0.0)
}
