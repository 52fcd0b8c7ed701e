// Tells whether an item can leave its group without splitting it.
//
// It can if its neighbors in the group can still reach each other. A search spreads from all of
// them at once, and two searches become one when they meet. It stops when only one is left, or
// when one runs out of items. So it usually stays close to the item, however large the group is.
import ./touching { Neighbors }

// A turn follows at most this many of an item's links, so that an item that touches half the map
// doesn't hold up searches that are about to meet.
const links_per_turn = 8

// Scratch space, which is kept between calls so that a short search takes a short time.
pub type Detours { marks: List<Mark>, round: Size, queue: List<Turn>, searches: List<Search> }

// Which search reached an item. It only counts if it's from this round.
type Mark { round: Size, search: Size }

// An item to spread from, and how many of its links have been followed already.
type Turn { from: Size, done: Size = 0 }

// When two searches meet, the earlier one takes over, and becomes the other's `leader`. `pending`
// is how many items a search that leads itself has yet to spread from.
type Search { start: Size, leader: Size, pending: Int }

pub fn Detours.new(item_count: Size) -> Detours {
  marks = List.filled(item_count, Mark { round: 0, search: 0 })
  Detours { marks, round: 0, queue: [], searches: [] }
}

// Whether the rest of the item's group would be in one piece without it, if it is with it.
pub fn Detours.can_leave(edit self, item: Size, labels: [Size], neighbors: Neighbors) -> Bool {
  @start(item, labels, neighbors)
  var left = @searches.size, next = 0
  while left > 1 {
    Turn { from, done } = @queue[next]
    next += 1
    end = min(done + links_per_turn, neighbors[from].size)
    var search = leader_of(edit @searches, @marks[from].search)
    for to in neighbors[from][done..end] {
      if to == item or labels[to] != labels[item] { continue }
      if @marks[to].round != @round {
        @marks[to] = Mark { round: @round, search }
        @searches[search].pending += 1
        @queue.push(Turn { from: to })
      } else {
        other = leader_of(edit @searches, @marks[to].search)
        if other == search { continue }
        search = join(edit @searches, search, other)
        left -= 1
      }
    }

    if end < neighbors[from].size {
      @queue.push(Turn { from, done: end })
    } else {
      @searches[search].pending -= 1
      if @searches[search].pending == 0 and left > 1 { return false }
    }
  }

  true
}

// Starts a search from each of the item's neighbors in its group.
fn Detours.start(edit self, item: Size, labels: [Size], neighbors: Neighbors) {
  @round += 1
  @queue.clear()
  @searches.clear()
  for start in neighbors[item] {
    if labels[start] != labels[item] { continue }
    search = @searches.size
    @searches.push(Search { start, leader: search, pending: 1 })
    @marks[start] = Mark { round: @round, search }
    @queue.push(Turn { from: start })
  }
}

// Shortens the chain of leaders as it goes.
fn leader_of(edit searches: [Search], search: Size) -> Size {
  var at = search
  while searches[at].leader != at {
    searches[at].leader = searches[searches[at].leader].leader
    at = searches[at].leader
  }

  at
}

// Makes two searches one, and returns the one that leads.
fn join(edit searches: [Search], one: Size, other: Size) -> Size {
  (earlier, later) = (min(one, other), max(one, other))
  searches[later].leader = earlier
  searches[earlier].pending += searches[later].pending
  earlier
}
