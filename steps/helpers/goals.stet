// The four things that redrawing can search for. Each one's block has all that's special to it.
import random { Rng }
import ./drafting { Draft }
import ./packing { pack_overweight, pack_pool }
import ./sweeps { Sweeper }
import ./terrain { Tally, Terrain }

pub trait Goal: Plain {
  is_met(self, draft: Draft, terrain: Terrain) -> Bool

  // Whether a region or a pool that's this far above the maximum is worth dividing afresh.
  is_worth_redrawing(self, excess: Int) -> Bool

  // Regions that are lower in this are likelier to help, so they're pooled first.
  rank(self, region: Tally, terrain: Terrain) -> F64

  // How many regions the pool should become, unless no number would help.
  aim(self, pool: Prospect, edit rng: Rng) -> Int?

  // Whether a pool's new division, which aimed for this many regions, is better than its old one.
  is_progress(self, before: Outcome, after: Outcome, aim: Int) -> Bool

  // Whether the search should give up while it still has work left.
  is_hopeless(self, _pace: Pace) -> Bool { false }

  // Runs after the search, to keep a promise that mustn't depend on luck.
  finish(self, edit _draft: Draft, edit _sweeper: Sweeper, _terrain: Terrain) {}
}

// What there is to go by, in choosing how many regions a pool should become.
pub data Prospect {
  // How many it has now, the fewest that the maximum allows, and the most that the minimums do.
  count: Int,
  fewest: Int,
  most: Int,
  // How many more the whole map has than were asked for.
  surplus: Int,
  // Whether the search's last round changed nothing.
  is_stuck: Bool,
  stride: Stride,
}

// How far a pool's number of regions may move toward its limit. A number right at a limit is the
// hardest to reach, so a pool only goes all the way if no other will come after it.
pub type Stride = halfway | all_the_way

fn Stride.share_of(self, distance: Int) -> Int {
  match self {
    :halfway => distance.ceil_div(2)
    :all_the_way => distance
  }
}

// How many regions a pool has, and their total excess.
pub data Outcome { count: Int, excess: Int }

pub fn Outcome.of(tallies: [Tally], terrain: Terrain) -> Outcome {
  Outcome { count: tallies.size, excess: tallies.sum(tally => terrain.excess(tally)) }
}

// How many regions a search has got rid of, how many it still has too many, and how much of the
// work that it may do has gone on sweeps.
pub data Pace { removed: Int, surplus: Int, swept: Int, max_work: Int }

// Lightens overweight regions, and may add to the number of regions.
pub data Split {}

pub Split is Goal {
  fn is_met(self, draft: Draft, _terrain: Terrain) -> Bool { draft.excess == 0 }

  fn is_worth_redrawing(self, excess: Int) -> Bool { excess > 0 }

  fn rank(self, region: Tally, terrain: Terrain) -> F64 { terrain.need(region) }

  fn aim(self, pool: Prospect, edit rng: Rng) -> Int? {
    Prospect { count, fewest, most, is_stuck, .. } = pool

    // Even if no number meets both limits, a lone region gets lighter by being cut up.
    if fewest > most {
      return if count == 1 and most > 1 { most } else { none }
    }

    // This stays away from both limits until the search is stuck.
    leeway = min(most - fewest, 2 * fewest)
    max(count, fewest + if is_stuck { rng.below(leeway + 1) } else { leeway / 2 })
  }

  fn is_progress(self, before: Outcome, after: Outcome, _aim: Int) -> Bool {
    after.count >= before.count and after.excess < before.excess
  }

  // No region may stay overweight if cutting one link would split it.
  fn finish(self, edit draft: Draft, edit sweeper: Sweeper, terrain: Terrain) {
    pack_overweight(edit draft, edit sweeper, terrain)
  }
}

// Lightens overweight regions, and keeps the number of regions as it is.
pub data Balance {}

pub Balance is Goal {
  fn is_met(self, draft: Draft, _terrain: Terrain) -> Bool { draft.excess == 0 }

  fn is_worth_redrawing(self, excess: Int) -> Bool { excess > 0 }

  fn rank(self, region: Tally, terrain: Terrain) -> F64 { terrain.need(region) }

  fn aim(self, pool: Prospect, edit _rng: Rng) -> Int? {
    if pool.fewest <= pool.count { pool.count } else { none }
  }

  fn is_progress(self, before: Outcome, after: Outcome, aim: Int) -> Bool {
    after.count == aim and after.excess < before.excess
  }
}

// Adds regions until there are as many as the count.
pub data More {}

pub More is Goal {
  fn is_met(self, draft: Draft, terrain: Terrain) -> Bool { draft.surplus(terrain) >= 0 }

  fn is_worth_redrawing(self, _excess: Int) -> Bool { true }

  fn rank(self, region: Tally, terrain: Terrain) -> F64 { -terrain.room(region) }

  fn aim(self, pool: Prospect, edit _rng: Rng) -> Int? {
    if pool.count >= pool.most { return none }
    pool.count + min(pool.stride.share_of(pool.most - pool.count), max(-pool.surplus, 1))
  }

  fn is_progress(self, before: Outcome, after: Outcome, _aim: Int) -> Bool {
    after.count > before.count
  }

  // On a map with no loops, no division may come closer to the count.
  fn finish(self, edit draft: Draft, edit sweeper: Sweeper, terrain: Terrain) {
    if @is_met(draft, terrain) { return }
    for part in draft.parts(terrain) {
      if not @is_met(draft, terrain) { pack_pool(part, edit draft, edit sweeper, terrain) }
    }
  }
}

// Gets rid of regions until there are no more than the count, without adding to the weight that's
// above the maximum.
pub data Fewer {}

// A search's pace only counts once it has done one part in this many of its work.
const pace_sample = 16

// Larger pools get rid of more regions for the same work, but hardly ever this many times as many.
const max_speedup = 64

pub Fewer is Goal {
  fn is_met(self, draft: Draft, terrain: Terrain) -> Bool { draft.surplus(terrain) <= 0 }

  fn is_worth_redrawing(self, _excess: Int) -> Bool { true }

  fn rank(self, region: Tally, terrain: Terrain) -> F64 { terrain.need(region) }

  fn aim(self, pool: Prospect, edit _rng: Rng) -> Int? {
    if pool.count <= pool.fewest { return none }
    pool.count - min(pool.stride.share_of(pool.count - pool.fewest), pool.surplus)
  }

  fn is_progress(self, before: Outcome, after: Outcome, aim: Int) -> Bool {
    after.count == aim and after.excess <= before.excess
  }

  // Regions may be going far too slowly to reach the count, as when thousands of specks are shut
  // inside a few that are full.
  fn is_hopeless(self, pace: Pace) -> Bool {
    if pace.swept <= pace.max_work / pace_sample { return false }
    at_this_rate = (pace.removed + 1) * (pace.max_work / pace.swept + 1)
    at_this_rate * max_speedup < pace.surplus
  }
}
