// Runs the steps of `group` in order. All of that order is in this file.
//
// Each file beside this one is a step, apart from reassigning.stet, which runs `reassign`. helpers/
// has the types and algorithms that the steps use, and lemmas/ has what only the prover reads.
//
// Merging, joining and trading are proved to keep the rules. Redrawing, fitting and splitting only
// make a plan, which is a label for each item. Merging or joining then follows it as far as the
// rules allow, so a bad plan can't break one.
//
// A program that imports this package has to prove each `proved require` of a `pub` function again,
// along with all that it rests on, before it can be released. So a function that has one is
// `internal`, and this is how regions.stet reaches them. A step can't see what's `internal` in
// helpers/, so the functions that it calls there have none.
import ../regions { Grouping, Item, Link, Options, Problem }
import ./checking { check_input }
import ./fitting { fit }
import ./helpers/goals { Balance, Fewer, Goal, More, Split }
import ./helpers/misses { Misses }
import ./helpers/partition { Partition }
import ./helpers/terrain { Terrain }
import ./joining { join, join_within }
import ./lemmas/soundness { is_answer, is_checked, is_sound }
import ./lemmas/wholeness
import ./merging { merge }
import ./redrawing { redraw }
import ./reporting { report }
import ./splitting { split_overweight }
import ./trading { Trader }

pub fn run_steps(items: [Item], links: [Link], options: Options) -> Grouping fails Problem {
  check_input(items, links, options)
  terrain = Terrain.of(items, links, options)
  merged = merge(terrain)
  best = best_try(merged, terrain)
  grouping = report(best, terrain)
  proof wholeness.whole_is_connected(
    grouping, best.labels, terrain.neighbors, links, options.barriers,
  )
  grouping
}

// The first try stands unless there's a maximum, it or the count was missed, and another try does
// better.
fn best_try(merged: Partition, terrain: Terrain) -> Partition {
  proved require is_sound(merged, terrain)
  claim is_answer(result, terrain)

  first = try_from(merged, terrain)
  if terrain.options.max_weight is none { return first }
  misses = Misses.of(first, terrain)
  if misses.are_none() { return first }
  try_fitting(first, misses, terrain) else try_without_maximum(merged, misses, terrain) else first
}

fn try_from(take start: Partition, terrain: Terrain) -> Partition {
  proved require is_sound(start, terrain)
  claim is_answer(result, terrain)

  shaped = shape(start, terrain)
  trade_and_split(shaped, terrain)
}

// On a map with no loops, where every item meets the minimums by itself, this finds a division
// that's within the maximum if there is one.
fn try_fitting(first: Partition, to_beat: Misses, terrain: Terrain) -> Partition? {
  proved require is_checked(terrain)
  claim if result is some(answer) { is_answer(answer, terrain) }

  if not to_beat.is_overweight { return none }
  plan = try fit(first, terrain)
  try_from(join_within(plan, terrain), terrain)
}

// Aiming for the maximum can lead the search astray, so this sees whether the caller would have
// done better without it.
fn try_without_maximum(merged: Partition, to_beat: Misses, terrain: Terrain) -> Partition? {
  proved require is_sound(merged, terrain)
  claim if result is some(answer) { is_answer(answer, terrain) }

  no_maximum = terrain.without_maximum()
  shaped = shape(merged, no_maximum)
  misses = Misses.of(shaped, terrain)

  // Trading keeps the number of regions, so the most that it can do is to leave none overweight.
  at_best = Misses { ..misses, is_overweight: false }
  if not at_best.beat(to_beat) { return none }

  // These trades pay no heed to the maximum, so they're only kept if every region ends within it.
  traded = trade_and_split(shaped, no_maximum)
  if not Misses.of(traded, terrain).is_overweight { return traded }

  // From a better start, a try keeps every region that the count calls for.
  if misses.beat(to_beat) { try_from(shaped, terrain) } else { none }
}

// Redraws and joins the regions to meet the count and the maximum, as far as it can.
fn shape(take partition: Partition, terrain: Terrain) -> Partition {
  proved require is_sound(partition, terrain)
  claim is_answer(result, terrain)

  if terrain.options.max_weight is not none { partition = redrawn(partition, Split {}, terrain) }

  if terrain.options.region_count is none { return partition }

  partition = redrawn(partition, More {}, terrain)
  if terrain.options.max_weight is not none {
    partition = join(partition, terrain)
    partition = redrawn(partition, Fewer {}, terrain)

    // The count comes before the maximum.
    partition = join(partition, terrain.without_maximum())
    partition = redrawn(partition, Balance {}, terrain)
  }

  // Since this comes last, no plan can leave too many regions.
  join(partition, terrain.without_maximum())
}

// Follows the plan that redrawing makes, if it finds anything to improve.
fn redrawn(take partition: Partition, goal: any Goal, terrain: Terrain) -> Partition {
  proved require is_sound(partition, terrain)
  claim is_sound(result, terrain)

  plan = redraw(partition, goal, terrain) else return partition
  merge(terrain, plan)
}

// Trading and splitting take turns, until a pass moves nothing or `max_passes` have been made.
internal fn trade_and_split(partition: Partition, terrain: Terrain) -> Partition {
  proved require is_answer(partition, terrain)
  claim is_answer(result, terrain)
  claim if terrain.options.max_passes is some(limit) { Trader.make_pass.calls.size <= limit }
  claim Trader.make_pass.calls.size == terrain.options.max_passes
    or last Trader.make_pass returned false

  var trader = Trader.new(partition, terrain), passes = 0
  while passes != terrain.options.max_passes {
    // After every pass, every region is connected and meets the minimums.
    invariant trader.is_sound(terrain)
    invariant Trader.make_pass.calls.size == passes

    passes += 1
    if not trader.make_pass(terrain) { break }

    // Splitting adds regions, so a count rules it out.
    if terrain.options.region_count is not none or not trader.has_overweight(terrain) { continue }
    plan = split_overweight(trader.partition(terrain), terrain) else continue
    trader = Trader.new(merge(terrain, plan), terrain)
  }

  trader.partition(terrain)
}
