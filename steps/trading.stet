// Moves border items between regions, one at a time, for as long as that lightens an overweight
// region or lowers the variation.
//
// No move adds to the weight that's above the maximum. One that doesn't take from it has to lower
// the variation by more than rounding could explain. So no arrangement can come back, and trading
// ends.
import ./helpers/agenda { Agenda }
import ./helpers/centers { Centers }
import ./helpers/detours { Detours }
import ./helpers/necks { find_necks }
import ./helpers/partition { Partition }
import ./helpers/terrain { Terrain }
import ./lemmas/counting { are_within_count }
import ./lemmas/settling { are_settled, group_weight }
import ./lemmas/soundness { is_answer, is_checked }
import ./lemmas/wholeness { are_whole }

// A pass is followed up if fewer than one item in this many moved.
const sparse_pass = 100

// A follow-up may look at each item and link about this many times, so that it takes about as long
// as a few passes would.
const follow_up_sweeps = 8

// The most turns that a search for a detour gets in a follow-up. Necks aren't known then, and a
// search takes longest to refuse one.
const short_search = 64

// Once this many follow-ups have run out of work, the later ones look out for close calls. Most
// maps are done by then, and it would only slow them down.
const max_overruns = 2

// An item is a close call if about this many moves could change which region suits it better.
const few_moves = 32

internal type Trader {
  labels: List<Size>,
  weights: List<Int>,
  centers: Centers,
  detours: Detours,
  overruns: Size = 0,
}

// Whether the sizes and weights are the true ones, every region is in one piece and meets the
// minimums, and there aren't too many.
internal spec fn Trader.is_sound(self, terrain: Terrain) -> Bool {
  Terrain { items, neighbors, options, .. } = terrain
  is_checked(terrain)
    and @labels.size == items.size
    and @centers.has_sizes_of(@labels)
    and (every label, weight in @weights { weight == group_weight(@labels, items, label) })
    and are_whole(@labels, neighbors)
    and are_settled(@labels, items, neighbors, options)
    and are_within_count(@labels, @weights.size, items, neighbors, options)
}

// No group has gained weight and ended above the maximum.
spec fn adds_no_overweight(before: [Size], after: [Size], terrain: Terrain) -> Bool {
  every label: Int {
    weight = group_weight(after, terrain.items, label)
    weight <= group_weight(before, terrain.items, label)
      or weight <= (terrain.options.max_weight else weight)
  }
}

internal fn Trader.new(partition: Partition, terrain: Terrain) -> Trader {
  claim result.labels == partition.labels and result.centers.has_sizes_of(result.labels)
  claim result.weights.size == partition.count
  claim every label, weight in result.weights {
    weight == group_weight(result.labels, terrain.items, label)
  }

  var weights = List.filled(partition.count, 0)
  for item, label in partition.labels { weights[label] += terrain.items[item].weight }

  Trader {
    labels: partition.labels,
    weights,
    centers: Centers.of(terrain.points, partition.labels, partition.count),
    detours: Detours.new(terrain.items.size),
  }
}

// The groups as they are now.
internal fn Trader.partition(self, terrain: Terrain) -> Partition {
  proved require @is_sound(terrain)
  claim is_answer(result, terrain)

  Terrain { items, neighbors, options, .. } = terrain
  traded = Partition.of(@labels)
  proof settling.renumbering_keeps_settled(@labels, traded.labels, items, neighbors, options)
  proof counting.renumbering_keeps_count(
    @labels, @weights.size, traded.labels, traded.count, items, neighbors, options,
  )
  traded
}

internal fn Trader.has_overweight(self, terrain: Terrain) -> Bool {
  terrain.options.max_weight is some(maximum) and @weights.any(weight => weight > maximum)
}

// Gives each item a turn to move, follows that up if only a few did, and says whether any did.
internal fn Trader.make_pass(edit self, terrain: Terrain) -> Bool {
  proved require @is_sound(terrain)
  claim @is_sound(terrain)
  claim result or @labels == old @labels

  // Leaving necks alone only saves time, since a search takes longest to refuse one. If a move
  // frees one of them, there's another pass.
  var moves = 0
  for item, is_neck in find_necks(@labels, terrain.neighbors) {
    if not is_neck and @try_moving(item, terrain) { moves += 1 }
  }

  if moves == 0 { return false }
  if moves < terrain.items.size / sparse_pass { @follow_up(terrain) }

  // Starting afresh keeps rounding errors from building up, and from holding up a move for long.
  @centers = Centers.of(terrain.points, @labels, @weights.size)
  true
}

// A border may only advance by one item in a pass, and have to cross much of the map. So this goes
// on trading just where something has changed. Whatever it misses is left for the next pass.
fn Trader.follow_up(edit self, terrain: Terrain, sweeps: Size = follow_up_sweeps) {
  proved require @is_sound(terrain)
  claim @is_sound(terrain)

  Terrain { items, neighbors, .. } = terrain
  var agenda = Agenda.new(items.size, @weights.size)
  var work_left = sweeps * neighbors.sum(list => 1 + list.size)
  while work_left > 0 and agenda.next() is some(item) {
    decreases work_left

    work_left -= 1 + neighbors[item].size
    if @try_moving(item, terrain, max_turns: short_search) {
      agenda.note_move(item, @labels, neighbors)
    }

    is_close = @overruns >= max_overruns and @is_close_call(item, terrain)
    agenda.watch(item, is_close, @labels, neighbors)
  }

  if work_left <= 0 { @overruns += 1 }
}

fn Trader.is_close_call(self, item: Size, terrain: Terrain) -> Bool {
  own = @labels[item]
  terrain.neighbors[item].any(neighbor => {
    other = @labels[neighbor]
    other != own and @centers.is_near_halfway(item, own, other, few_moves, terrain.points)
  })
}

// Moves the item to a region that suits it better, if its own can do without it, and says whether
// it did. `max_turns` limits the search for a way around it.
fn Trader.try_moving(edit self, item: Size, terrain: Terrain, max_turns: Size? = none) -> Bool {
  proved require @is_sound(terrain)
  claim @is_sound(terrain)
  claim adds_no_overweight(old @labels, @labels, terrain)

  Terrain { items, points, neighbors, options } = terrain
  from = @labels[item]
  if neighbors[item].all(neighbor => @labels[neighbor] == from) { return false }
  weight = items[item].weight
  size_left = @centers.size(from) - 1
  if size_left == 0 or not options.qualifies(@weights[from] - weight, size_left) { return false }

  to = @better_region(item, terrain) else return false
  if not @detours.can_leave(item, @labels, neighbors, max_turns) { return false }

  spec before = @labels
  @labels[item] = to
  proof wholeness.move_keeps_whole(before, @labels, neighbors, item, to)
  proof settling.move_adds_up(before, @labels, items, item, to)
  proof counting.move_keeps_count(
    before, @labels, @weights.size, items, neighbors, options, item, to,
  )
  @weights[from] -= weight
  @weights[to] += weight
  @centers.remove(from, item, points)
  @centers.add(to, item, points)
  true
}

// Of the neighbors' regions that have room for the item, the one in which it would add the least
// variation, if that beats its own or lightens it.
fn Trader.better_region(self, item: Size, terrain: Terrain) -> Size? {
  claim if result is some(other) {
    other != @labels[item] and any n in terrain.neighbors[item] { @labels.get(n) == other }
  }

  claim if result is some(other) and terrain.options.max_weight is some(maximum) {
    weight = terrain.items[item].weight
    weight <= 0 or (other < @weights.size and @weights[other] + weight <= maximum)
  }

  Terrain { items, points, neighbors, options } = terrain
  (own, weight) = (@labels[item], items[item].weight)
  keeping = @centers.cost_of_keeping(own, item, points)
  is_burden = weight > 0 and options.is_overweight(@weights[own])
  var best: Size? = none, best_cost = if is_burden { F64.infinity() } else { keeping }
  for neighbor in neighbors[item] {
    other = @labels[neighbor]
    if other == own { continue }
    cost = @centers.cost_of_adding(other, item, points)
    if cost < best_cost and (is_burden or @centers.is_sure_gain(own, keeping, other, cost)) {
      if weight > 0 and options.is_overweight(@weights[other] + weight) { continue }
      best = other
      best_cost = cost
    }
  }

  best
}
