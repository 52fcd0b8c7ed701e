// Works toward a count or a maximum by pooling regions that touch, and dividing the pool afresh.
//
// Pools start small, so that most of the map keeps the regions that it had, and grow until the goal
// is met or they hold a whole part of the map. A new division is only kept if it's closer to the
// goal.
import random { Rng }
import ./helpers/dividing { Style, divide }
import ./helpers/drafting { Draft }
import ./helpers/packing { pack_overweight, pack_pool }
import ./helpers/partition { Partition }
import ./helpers/sweeps { Sweeper }
import ./helpers/terrain { Tally, Terrain }

// Both `split` and `balance` lighten overweight regions, but only `split` may add to their number.
pub type Goal = split | balance | more | fewer

// A search gives up after trying every size of pool this many times in a row in vain.
const max_failures = 12

// It also stops once it has looked at each item and link about this many times, or made
// `least_work` looks if that's more.
const max_looks = 16
const least_work = 25_000_000

// Larger pools get rid of more regions for the same work, but hardly ever this many times as many.
const max_speedup = 64

// How many pools of one size an item may be in, so that they take time in proportion to the map.
const max_turns = 3

// `pooled` is the work of making pools, which takes about an eighth as long as sweeping them.
type Search {
  goal: Goal,
  draft: Draft,
  sweeper: Sweeper,
  rng: Rng,
  max_work: Int,
  first_count: Int,
  pooled: Int = 0,
  failures: Int = 0,
}

// Returns a label for each item, unless nothing could be improved.
pub fn redraw(
  partition: Partition,
  goal: Goal,
  terrain: Terrain,
  max_work: Int? = none,
) -> List<Size>? {
  usual_work = max(max_looks * terrain.neighbors.sum(list => 1 + list.size), least_work)
  var search = Search.new(partition, goal, terrain, max_work else usual_work)
  while search.failures < max_failures and not search.is_over(terrain) {
    before = search.draft.changes
    var size = 1
    while size < 2 * search.draft.count and not search.is_over(terrain) {
      search.try_pools(size, terrain)
      size = if size < 4 { size + 1 } else { size * 2 }
    }

    search.failures = if search.draft.changes == before { search.failures + 1 } else { 0 }
  }

  // Tangled regions can use up the work on small pools, when a fresh start would be easy.
  if search.is_over(terrain) and not search.is_met(terrain) {
    for part in search.draft.parts(terrain) {
      if not search.is_met(terrain) { search.try_pool(part, terrain, is_last: true) }
    }
  }

  // What's promised of single links, and of maps with no loops, mustn't depend on luck.
  if goal is :split {
    pack_overweight(edit search.draft, edit search.sweeper, terrain)
  }

  if goal is :more and not search.is_met(terrain) {
    for part in search.draft.parts(terrain) {
      if not search.is_met(terrain) {
        pack_pool(part, edit search.draft, edit search.sweeper, terrain)
      }
    }
  }

  search.draft.plan()
}

// The seed is fixed, so that the same input always gives the same answer.
fn Search.new(partition: Partition, goal: Goal, terrain: Terrain, max_work: Int) -> Search {
  draft = Draft.of(partition, terrain)
  Search {
    goal,
    first_count: draft.count,
    draft,
    sweeper: Sweeper.new(terrain.items.size),
    rng: random.new(1),
    max_work,
  }
}

// How many more regions there are than were asked for.
fn Search.surplus(self, terrain: Terrain) -> Int {
  @draft.count - (terrain.options.region_count else @draft.count)
}

fn Search.is_met(self, terrain: Terrain) -> Bool {
  match @goal {
    :split | :balance => @draft.excess == 0
    :more => @surplus(terrain) >= 0
    :fewer => @surplus(terrain) <= 0
  }
}

fn Search.is_over(self, terrain: Terrain) -> Bool {
  @is_met(terrain) or @pooled + @sweeper.swept >= @max_work or @is_hopeless(terrain)
}

// Whether regions are going far too slowly to reach the count, as when thousands of specks are shut
// inside a few that are full.
fn Search.is_hopeless(self, terrain: Terrain) -> Bool {
  if @goal is not :fewer or @sweeper.swept <= @max_work / max_looks { return false }
  at_this_rate = (@first_count - @draft.count + 1) * (@max_work / @sweeper.swept + 1)
  at_this_rate * max_speedup < @surplus(terrain)
}

// Regions that are lower in this are likelier to help.
fn Search.rank(self, label: Size, terrain: Terrain) -> F64 {
  tally = @draft.tallies[label]
  if @goal is :more { -terrain.room(tally) } else { terrain.need(tally) }
}

// Tries a pool of up to `size` regions around each region that needs one.
fn Search.try_pools(edit self, size: Size, terrain: Terrain) {
  seeds = @draft.regions()
    .filter(label => @goal is :more | :fewer or terrain.excess(@draft.tallies[label]) > 0)
  var turns = List.filled(@draft.members.size, 0)
  for seed in seeds.sorted_by(label => @rank(label, terrain)) {
    // Every region that can be split alone is, so that joining can choose which splits to keep.
    if size > 1 and @is_over(terrain) { return }
    if @draft.members[seed].is_empty() or turns[seed] >= max_turns { continue }
    pool = @gather(seed, size, turns, terrain)
    for label in pool { turns[label] += 1 }
    @try_pool(pool, terrain)
    turns.grow_to(@draft.members.size, pool.map(label => turns[label]).max() else 0)
  }
}

// The seed and the regions nearest to it, leaving out those that have had all their turns.
fn Search.gather(edit self, seed: Size, size: Size, turns: [Int], terrain: Terrain) -> List<Size> {
  var pool: List<Size> = [seed], seen = Set.of(pool), next = 0
  while next < pool.size < size {
    var around = @draft.touching(pool[next], terrain)
    next += 1

    // Always taking the likeliest would make the same pools each time.
    @rng.shuffle(edit around)
    if @rng.chance(0.75) { around.sort_by(label => @rank(label, terrain)) }
    for label in around {
      if pool.size < size and turns[label] < max_turns and seen.add(label) { pool.push(label) }
    }
  }

  pool
}

fn Search.try_pool(edit self, pool: [Size], terrain: Terrain, is_last: Bool = false) {
  area = @draft.area(pool)
  @pooled += terrain.work(area) / 8 + pool.size
  before = Outcome.of(pool.map(label => @draft.tallies[label]), terrain)
  if @goal is :split | :balance and before.excess == 0 { return }
  count = @aim(pool.size, terrain.tally(area), is_last, terrain) else return

  var best: (List<List<Size>>, Outcome)? = none
  for style in Style.all {
    if style is :by_chance and @failures == 0 { break }
    pieces = divide(area, count, style, edit @sweeper, edit @rng, terrain)
    after = Outcome.of(pieces.map(piece => terrain.tally(piece)), terrain)
    is_progress = match @goal {
      :split => after.count >= before.count and after.excess < before.excess
      :balance => after.count == count and after.excess < before.excess
      :more => after.count > before.count
      :fewer => after.count == count and after.excess <= before.excess
    }

    if is_progress and not (best is some((_, rival)) and rival.excess <= after.excess) {
      best = (pieces, after)
    }

    if after == Outcome { count, excess: 0 } { break }
  }

  if take best is some((pieces, _)) { @draft.replace(pool, pieces, terrain) }
}

// How many regions a pool has, and their total excess.
type Outcome { count: Int, excess: Int }

fn Outcome.of(tallies: [Tally], terrain: Terrain) -> Outcome {
  Outcome { count: tallies.size, excess: tallies.sum(tally => terrain.excess(tally)) }
}

// How many regions a pool should become, if it's worth trying. A number right at a limit is the
// hardest to reach, so this stays away from them until the search is stuck.
fn Search.aim(edit self, now: Int, tally: Tally, is_last: Bool, terrain: Terrain) -> Int? {
  (fewest, most) = (terrain.fewest_regions(tally), terrain.most_regions(tally))
  steps = if is_last { 1 } else { 2 }
  match @goal {
    :split if fewest <= most => {
      leeway = min(most - fewest, 2 * fewest)
      max(now, fewest + if @failures == 0 { leeway / 2 } else { @rng.below(leeway + 1) })
    }
    :split if now == 1 and most > 1 => most
    :balance if fewest <= now => now
    :more if now < most => now + min((most - now).ceil_div(steps), max(-@surplus(terrain), 1))
    :fewer if fewest < now => now - min((now - fewest).ceil_div(steps), @surplus(terrain))
    else => none
  }
}
