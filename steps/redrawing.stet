// Works toward a count or a maximum by pooling regions that touch, and dividing the pool afresh.
//
// Pools start small, so that most of the map keeps the regions that it had, and grow until the goal
// is met or they hold a whole part of the map. A new division is only kept if it's closer to the
// goal. helpers/goals.stet has the goals.
import random { Rng }
import ./helpers/dividing { Style, divide }
import ./helpers/drafting { Draft }
import ./helpers/goals { Goal, Outcome, Pace, Prospect, Stride }
import ./helpers/partition { Partition }
import ./helpers/sweeps { Sweeper }
import ./helpers/terrain { Terrain }

// A search gives up after trying every size of pool this many times in a row in vain.
const max_failures = 12

// It also stops once it has looked at each item and link about this many times, or made
// `least_work` looks if that's more.
const max_looks = 16
const least_work = 25_000_000

// How many pools of one size an item may be in, so that they take time in proportion to the map.
const max_turns = 3

// `pooled` is the work of making pools, which takes about an eighth as long as sweeping them.
type Search<G: Goal> {
  goal: G,
  draft: Draft,
  sweeper: Sweeper,
  rng: Rng,
  max_work: Int,
  first_count: Int,
  pooled: Int = 0,
  failures: Int = 0,
}

// Why a search is over.
type Ending = met | out_of_work | hopeless | out_of_luck

// Returns a label for each item, unless nothing could be improved.
pub fn redraw(
  partition: Partition,
  goal: any Goal,
  terrain: Terrain,
  max_work: Int? = none,
) -> List<Size>? {
  usual_work = max(max_looks * terrain.neighbors.sum(list => 1 + list.size), least_work)
  var search = Search.new(partition, goal, terrain, max_work else usual_work)
  match search.run(terrain) {
    // Tangled regions can use up the work on small pools, when a fresh start would be easy.
    :out_of_work | :hopeless => search.try_whole_parts(terrain)
    :met | :out_of_luck => {}
  }

  goal.finish(edit search.draft, edit search.sweeper, terrain)
  search.draft.plan()
}

// The seed is fixed, so that the same input always gives the same answer.
fn Search.new(partition: Partition, goal: G, terrain: Terrain, max_work: Int) -> Search<G> {
  draft = Draft.of(partition, terrain)
  Search {
    goal,
    first_count: draft.count,
    draft,
    sweeper: Sweeper.new(terrain.items.size),
    rng: random.new(1),
    max_work,
  }
}

// Each round tries every size of pool, from the smallest up.
fn Search.run(edit self, terrain: Terrain) -> Ending {
  loop {
    if @ending(terrain) is some(ending) { return ending }
    before = @draft.changes
    var size = 1
    while size < 2 * @draft.count and @ending(terrain) is none {
      @try_pools(size, terrain)
      size = if size < 4 { size + 1 } else { size * 2 }
    }

    @failures = if @draft.changes == before { @failures + 1 } else { 0 }
  }
}

fn Search.ending(self, terrain: Terrain) -> Ending? {
  if @goal.is_met(@draft, terrain) { return :met }
  if @pooled + @sweeper.swept >= @max_work { return :out_of_work }
  if @goal.is_hopeless(@pace(terrain)) { return :hopeless }
  if @failures >= max_failures { :out_of_luck } else { none }
}

fn Search.pace(self, terrain: Terrain) -> Pace {
  Pace {
    removed: @first_count - @draft.count,
    surplus: @draft.surplus(terrain),
    swept: @sweeper.swept,
    max_work: @max_work,
  }
}

fn Search.rank(self, label: Size, terrain: Terrain) -> F64 {
  @goal.rank(@draft.tallies[label], terrain)
}

// Tries each separate part of the map as one pool, whatever work is left.
fn Search.try_whole_parts(edit self, terrain: Terrain) {
  for part in @draft.parts(terrain) {
    if not @goal.is_met(@draft, terrain) { @try_pool(part, :all_the_way, terrain) }
  }
}

// Tries a pool of up to `size` regions around each region that needs one.
fn Search.try_pools(edit self, size: Size, terrain: Terrain) {
  seeds = @draft.regions()
    .filter(label => @goal.is_worth_redrawing(terrain.excess(@draft.tallies[label])))
  var turns = List.filled(@draft.members.size, 0)
  for seed in seeds.sorted_by(label => @rank(label, terrain)) {
    // Every region that can be split alone is, so that joining can choose which splits to keep.
    if size > 1 and @ending(terrain) is not none { return }
    if @draft.members[seed].is_empty() or turns[seed] >= max_turns { continue }
    pool = @gather(seed, size, turns, terrain)
    for label in pool { turns[label] += 1 }
    @try_pool(pool, :halfway, terrain)
    turns.grow_to(@draft.members.size, pool.map(label => turns[label]).max() else 0)
  }
}

// The seed and the regions nearest to it, leaving out those that have had all their turns.
fn Search.gather(edit self, seed: Size, size: Size, turns: [Int], terrain: Terrain) -> List<Size> {
  var pool: List<Size> = [seed], seen = Set.of(pool), next = 0
  while next < pool.size < size {
    var around = @draft.touching(pool[next], terrain)
    next += 1

    // Always taking the likeliest would make the same pools each time.
    @rng.shuffle(edit around)
    if @rng.chance(0.75) { around.sort_by(label => @rank(label, terrain)) }
    for label in around {
      if pool.size < size and turns[label] < max_turns and seen.add(label) { pool.push(label) }
    }
  }

  pool
}

fn Search.try_pool(edit self, pool: [Size], stride: Stride, terrain: Terrain) {
  area = @draft.area(pool)
  @pooled += terrain.work(area) / 8 + pool.size
  before = Outcome.of(pool.map(label => @draft.tallies[label]), terrain)
  if not @goal.is_worth_redrawing(before.excess) { return }

  tally = terrain.tally(area)
  prospect = Prospect {
    count: pool.size,
    fewest: terrain.fewest_regions(tally),
    most: terrain.most_regions(tally),
    surplus: @draft.surplus(terrain),
    is_stuck: @failures > 0,
    stride,
  }

  count = @goal.aim(prospect, edit @rng) else return
  var best: (List<List<Size>>, Outcome)? = none
  for style in Style.all {
    if style is :by_chance and not prospect.is_stuck { break }
    pieces = divide(area, count, style, edit @sweeper, edit @rng, terrain)
    after = Outcome.of(pieces.map(piece => terrain.tally(piece)), terrain)
    is_progress = @goal.is_progress(before, after, count)
    if is_progress and not (best is some((_, rival)) and rival.excess <= after.excess) {
      best = (pieces, after)
    }

    if after == Outcome { count, excess: 0 } { break }
  }

  if take best is some((pieces, _)) { @draft.replace(pool, pieces, terrain) }
}
