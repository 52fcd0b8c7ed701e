// Random requests to reassign items, compared with a slow, plain version that's written from
// README.md and NOTES.md.
import random { Rng }
import regions { Grouping, Problem, group, reassign }
import ./model { World }
import ./rules { check_borders, check_profiles }

type Request { moved: List<Size>, to: Size }

// Each region's members, or why the request is refused.
type Outcome = granted(List<List<Size>>) | refused(Problem)

fn plain_outcome(world: World, earlier: Grouping, request: Request) -> Outcome {
  stranded = earlier.islands.flat_map(island => island.members)
  if request.moved.sorted().first_where(item => stranded.has(item)) is some(item) {
    return :refused(:item_on_island(item))
  }

  var groups = earlier.regions.map(region => region.members.filter(it => not request.moved.has(it)))
  groups[request.to] = Set.of(groups[request.to] + request.moved).keys().sorted()
  if groups.find_where(members => members.is_empty()) is some(region) {
    :refused(:region_left_empty(region))
  } else if groups.find_where(members => not world.is_enough(members)) is some(region) {
    :refused(:region_under_minimum(region))
  } else if groups.find_where(members => not world.is_connected(members)) is some(region) {
    :refused(:region_in_pieces(region))
  } else {
    :granted(groups)
  }
}

// Most of the items touch the region or each other, or else few requests would be granted.
fn random_request(world: World, earlier: Grouping, edit rng: Rng) -> Request {
  to = rng.below(earlier.regions.size)
  all = List<Size>.filled_by(world.items.size, item => item)
  var moved = List<Size>()
  for _ in 0..rng.below(5) {
    held = earlier.regions[to].members + moved
    near = all.filter(item => not held.has(item) and world.are_adjacent([item], held))
    choices = if near.is_empty() or rng.chance(0.1) { all } else { near }
    moved.push(choices[rng.below(choices.size)])
    if rng.chance(0.2) { moved.push(held[rng.below(held.size)]) }
  }

  rng.shuffle(edit moved)
  Request { moved, to }
}

// Makes requests one after another, checks each answer, and returns what became of them.
fn try_requests(world: World, seed: Int) -> List<Outcome> {
  var rng = random.stream(seed, 3), outcomes = List<Outcome>()
  var answer = group(world.items, world.links, world.options)
  if answer.regions.is_empty() { return [] }
  for _ in 0..6 {
    request = random_request(world, answer, edit rng)
    expected = plain_outcome(world, answer, request)
    outcomes.push(expected)
    World { items, links, options, .. } = world
    later = reassign(items, links, options, answer, request.moved, request.to) catch problem {
      expect expected == :refused(problem)
      continue
    }

    expect expected == :granted(later.regions.map(region => region.members))
    expect later.islands == answer.islands
    for item, place in answer.places {
      expect later.places[item] == if request.moved.has(item) { :region(request.to) } else { place }
    }

    if later.places == answer.places { expect later == answer } else { check_figures(world, later) }
    answer = later
  }

  outcomes
}

fn check_figures(world: World, answer: Grouping) {
  check_profiles(world, answer)
  check_borders(world, answer)
  for number, region in answer.regions {
    expect region.weight == world.weight(region.members)
    expect answer.overweight.has(number) == world.is_too_heavy(region.members)
  }
}

test "each request has the same outcome as in the plain version" (seed: Int) {
  var rng = random.stream(seed, 4), world = World.of_each_kind(seed)
  if rng.chance(0.5) { world = world.with_maximum(seed) }
  if rng.chance(0.5) { world = world.with_count(seed) }
  _ = try_requests(world, seed)
}

test "random requests reach every outcome" {
  outcomes = List.filled_by(100, seed => try_requests(World.random(seed), seed)).flatten()
  expect outcomes.count(outcome => outcome is :granted(_)) >= 100
  expect outcomes.count(outcome => outcome is :refused(:item_on_island(_))) >= 10
  expect outcomes.count(outcome => outcome is :refused(:region_under_minimum(_))) >= 10
  expect outcomes.count(outcome => outcome is :refused(:region_in_pieces(_))) >= 10
  expect outcomes.any(outcome => outcome is :refused(:region_left_empty(_)))
}
