// Slow, plain versions of merging, joining and trading, written from README.md and NOTES.md. They
// work out everything afresh at each step. They return none if a choice is too close to call, since
// rounding or the order of the items may then decide it.
import regions { Options, group }
import ./model { Values, World, least_precise }

// The kinds in which no feature mixes values of very different sizes, and no square rounds to 0.
const tame_values: List<Values> = [:near_zero, :mixed_units, :far_from_zero]

// The members of each region and island. Some of the lists may be empty.
type Groups = List<List<Size>>

fn in_order(groups: Groups) -> Groups {
  groups.filter(members => not members.is_empty()).map(members => members.sorted()).sorted()
}

fn grouped(world: World, max_passes: Size?) -> Groups {
  grouping = group(world.items, world.links, Options { ..world.options, max_passes })
  in_order(grouping.regions.map(region => region.members) + grouping.islands.map(it => it.members))
}

// The positions of the groups that touch these items, and don't have them.
fn touching(world: World, groups: Groups, items: [Size]) -> List<Size> {
  List<Size>
    .filled_by(groups.size, at => at)
    .filter(at => not groups[at].has(items[0]) and world.are_adjacent(items, groups[at]))
}

// Which of the candidates these items would add the least variation to.
fn cheapest(world: World, groups: Groups, candidates: [Size], items: [Size]) -> Size? {
  ranked = candidates.map(at => (world.joining_cost(items, groups[at]), at)).sorted_by(it => it.0)
  if ranked is [(least, best), (next, other), ..] {
    scale = world.variation(groups[best] + items) + world.variation(groups[other] + items)
    if next - least <= 1e-12 * max(scale, least_precise) { return none }
  }

  ranked[0].1
}

fn merged(world: World) -> Groups? {
  var groups = Groups.filled_by(world.items.size, item => [item])
  loop {
    waiting = List<Size>.filled_by(groups.size, at => at).filter(at => {
      not groups[at].is_empty() and not world.is_enough(groups[at])
    })

    from = waiting
        .sorted_by(at => groups[at].size)
        .first_where(at => not touching(world, groups, groups[at]).is_empty())
      else break
    into = try cheapest(world, groups, touching(world, groups, groups[from]), groups[from])
    members = groups[from].take()
    groups[into].extend(members)
  }

  in_order(groups)
}

// The groups that merging left, and then those after each join, as far as the first close call.
fn joined(world: World) -> List<Groups> {
  var history: List<Groups> = [grouped(world, 0)]
  loop {
    var groups = copy history[history.size - 1], pairs = List<(F64, Size, Size)>()
    for a, members in groups {
      for b in touching(world, groups, members) {
        if a < b { pairs.push((world.joining_cost(members, groups[b]), a, b)) }
      }
    }

    (least, into, from) = pairs.min_by(pair => pair.0) else return history
    ties = pairs.count(((cost, a, b)) => {
      scale = world.variation(groups[a] + groups[b]) + world.variation(groups[into] + groups[from])
      cost - least <= 1e-12 * max(scale, least_precise)
    })

    if ties > 1 { return history }
    members = groups[from].take()
    groups[into].extend(members)
    history.push(in_order(groups))
  }
}

fn after_pass(world: World, start: Groups) -> Groups? {
  var groups = copy start
  for item in 0..world.items.size {
    from = groups.find_where(members => members.has(item)) else panic("an item has a group")
    rest = groups[from].filter(other => other != item)
    if not world.is_enough(rest) or not world.is_connected(rest) { continue }

    // An item that held its region together when the pass began waits for the next one.
    if not world.is_connected(start[from].filter(other => other != item)) { continue }

    var helpful = List<Size>()
    for to in touching(world, groups, [item]) {
      gain =
        world.joining_cost(rest, [item]) * (1.0 - 1e-9) - world.joining_cost(groups[to], [item])
      scale = world.variation(groups[from]) + world.variation(groups[to] + [item])
      if gain.abs() < 1e-12 * scale { return none }
      if gain > 0.0 { helpful.push(to) }
    }

    if helpful.is_empty() { continue }
    to = try cheapest(world, groups, helpful, [item])
    groups[from] = rest
    groups[to].push(item)
  }

  in_order(groups)
}

// The groups before trading, and then those after each pass that moves an item.
fn traded(world: World) -> List<Groups>? {
  var history: List<Groups> = [grouped(world, 0)]
  loop {
    groups = try after_pass(world, history[history.size - 1])
    if history.last() == groups { return history }
    history.push(groups)
  }
}

test "merging gives the same groups as the plain version" (seed: Int) {
  world = World.of_each_kind(seed)
  if merged(world) is some(expected) { expect grouped(world, 0) == expected }
}

test "each count gives the same groups as the plain version of joining" (seed: Int) {
  var world = World.of_each_kind(seed)
  for expected in joined(world) {
    world.options.region_count = max(1, expected.count(members => world.is_enough(members)))
    expect grouped(world, 0) == expected
  }
}

test "trading follows joining, as in the plain version" (seed: Int) {
  world = World.random(seed, each(tame_values), each(false, true)).with_count(seed)
  if traded(world) is some(history) { expect grouped(world, none) == history.last() }
}

// In a wilder world, a move may wait for the next pass to clear away an outlier's rounding error.
test "each pass of trading gives the same groups as the plain version" (seed: Int) {
  world = World.random(seed, each(tame_values), each(false, true))
  history = traded(world) else return
  for passes, expected in history { expect grouped(world, passes) == expected }
  expect grouped(world, each(history.size, none)) == history.last()
}

test "the plain versions can call most tame worlds" {
  (values, standardize) = (each(tame_values), each(false, true))
  worlds = List.filled_by(20, seed => World.random(seed, values, standardize))
  expect worlds.count(world => merged(world) is not none) >= 10
  expect worlds.count(world => joined(world).size > 1) >= 8
  expect worlds.count(world => traded(world) is not none) >= 10
}
