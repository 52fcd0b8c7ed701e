// Tells whether an item can leave its group without splitting it.
//
// It can if its neighbors in the group can still reach each other. A search spreads from all of
// them at once, and two searches become one when they meet. It stops when only one is left, or
// when one runs out of items. So it usually stays close to the item, however large the group is.
import ../lemmas/wholeness { Scope, has_detours }
import ../touching { Neighbors }

// A turn follows at most this many of an item's links, so that an item that touches half the map
// doesn't hold up searches that are about to meet.
const links_per_turn = 8

// Scratch space, which is kept between calls so that a short search takes a short time.
pub type Detours { marks: List<Mark>, round: Size, queue: List<Turn>, searches: List<Search> }
  claim every mark in @marks { mark.round <= @round }

// Which search reached an item. It only counts if it's from this round.
type Mark { round: Size, search: Size }

// An item to spread from, and how many of its links have been followed already.
type Turn { from: Size, done: Size = 0 }

// When two searches meet, the earlier one takes over, and becomes the other's `leader`. `pending`
// is how many items a search that leads itself has yet to spread from.
type Search { start: Size, leader: Size, pending: Int }

pub fn Detours.new(item_count: Size) -> Detours {
  marks = List.filled(item_count, Mark { round: 0, search: 0 })
  Detours { marks, round: 0, queue: [], searches: [] }
}

// Whether the rest of the item's group would be in one piece without it, if it is with it. The
// answer is also no if it would take more than `max_turns` to find out.
pub fn Detours.can_leave(
  edit self,
  item: Size,
  labels: [Size],
  neighbors: Neighbors,
  max_turns: Size? = none,
) -> Bool {
  claim if result { has_detours(labels, neighbors, item) }

  @start(item, labels, neighbors)
  spec scope = Scope { labels, neighbors, without: item }
  spec first = @searches
  var left = @searches.size, next = 0
  while left > 1 {
    invariant left == leader_count(@searches)
    invariant are_marks_true(@marks, @round, @queue, first, scope)

    if next == max_turns { return false }
    Turn { from, done } = @queue[next]
    next += 1
    end = min(done + links_per_turn, neighbors[from].size)
    var search = leader_of(edit @searches, @marks[from].search, proof_only(scope))
    for to in neighbors[from][done..end] {
      invariant are_led_well(@searches, scope) and have_same_starts(@searches, first)
      invariant left == leader_count(@searches)
      invariant are_marks_true(@marks, @round, @queue, first, scope)
      invariant search < @searches.size
        and @searches[search].leader == search
        and scope.joins(from, first[search].start)

      if to == item or labels[to] != labels[item] { continue }
      prove scope.joins(from, to)
      if @marks[to].round != @round {
        @marks[to] = Mark { round: @round, search }
        @searches[search].pending += 1
        @queue.push(Turn { from: to })
      } else {
        other = leader_of(edit @searches, @marks[to].search, proof_only(scope))
        if other == search { continue }
        search = join(edit @searches, search, other)
        left -= 1
      }
    }

    if end < neighbors[from].size {
      @queue.push(Turn { from, done: end })
    } else {
      @searches[search].pending -= 1
      if @searches[search].pending == 0 and left > 1 { return false }
    }
  }

  proof one_leader_joins_all(@searches, scope)
  true
}

// Starts a search from each of the item's neighbors in its group.
fn Detours.start(edit self, item: Size, labels: [Size], neighbors: Neighbors) {
  spec scope = Scope { labels, neighbors, without: item }
  claim item < neighbors.size
  claim are_led_well(@searches, scope) and leader_count(@searches) == @searches.size
  claim are_marks_true(@marks, @round, @queue, @searches, scope)
  claim every a in neighbors[item] {
    if scope.has(a) {
      any search in @searches { search.start == a }
    }
  }

  @round += 1
  @queue.clear()
  @searches.clear()
  for start in neighbors[item] {
    if start == item or labels[start] != labels[item] { continue }
    search = @searches.size
    @searches.push(Search { start, leader: search, pending: 1 })
    @marks[start] = Mark { round: @round, search }
    @queue.push(Turn { from: start })
  }
}

// Shortens the chain of leaders as it goes.
fn leader_of(edit searches: [Search], search: Size, scope: ProofOnly<Scope>) -> Size {
  proved require are_led_well(searches, scope) and search < searches.size
  claim are_led_well(searches, scope) and have_same_starts(searches, old searches)
  claim every s, each in searches { (each.leader == s) == ((old searches)[s].leader == s) }
  claim leader_count(searches) == leader_count(old searches)
  claim result <= search and searches[result].leader == result
  claim scope.joins(searches[search].start, searches[result].start)

  var at = search
  while searches[at].leader != at {
    decreases at

    searches[at].leader = searches[searches[at].leader].leader
    at = searches[at].leader
  }

  at
}

// Makes two searches one, and returns the one that leads.
fn join(edit searches: [Search], one: Size, other: Size) -> Size {
  proved require one < searches.size and other < searches.size and one != other
  proved require searches[one].leader == one and searches[other].leader == other
  claim result == min(one, other) and have_same_starts(searches, old searches)
  claim every s, search in searches {
    search.leader == if s == max(one, other) { result } else { (old searches)[s].leader }
  }

  claim leader_count(searches) == leader_count(old searches) - 1

  (earlier, later) = (min(one, other), max(one, other))
  searches[later].leader = earlier
  searches[earlier].pending += searches[later].pending
  earlier
}

spec fn leader_count(searches: [Search]) -> Int {
  range_list(0, searches.size).count(s => searches[s].leader == s)
}

spec fn have_same_starts(these: [Search], those: [Search]) -> Bool {
  these.size == those.size and every s, search in these { search.start == those[s].start }
}

// Each search is led by itself, or by an earlier one that it can really reach.
spec fn are_led_well(searches: [Search], scope: Scope) -> Bool {
  every s, search in searches {
    search.leader <= s and scope.joins(search.start, searches[search.leader].start)
  }
}

// Each queued item is marked, and each marked item can really be reached by its search.
spec fn are_marks_true(
  marks: [Mark],
  round: Size,
  queue: [Turn],
  searches: [Search],
  scope: Scope,
) -> Bool {
  (every turn in queue {
    scope.has(turn.from) and turn.from < marks.size and marks[turn.from].round == round
  })
    and every item, mark in marks {
      if mark.round == round {
        mark.search < searches.size and scope.joins(item, searches[mark.search].start)
      }
    }
}

proof fn one_leader_joins_all(searches: [Search], scope: Scope) {
  require are_led_well(searches, scope), leader_count(searches) <= 1
  claim every search in searches { scope.joins(search.start, searches[0].start) }

  prove every s in 1..searches.size { searches[s].leader < s }
}
