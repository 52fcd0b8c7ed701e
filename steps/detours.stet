// Tells whether an item can leave its group without splitting it.
//
// It can if its neighbors in the group can still reach each other. A search spreads from all of
// them at once, and two searches become one when they meet. It stops when only one is left, or
// when one runs out of items. So it usually stays close to the item, however large the group is.
import ./touching { Neighbors }

// A turn follows at most this many of an item's links, so that an item that touches half the map
// doesn't hold up searches that are about to meet.
const links_per_turn = 8

// Scratch space, which is kept between searches so that a short one takes a short time.
pub type Detours { marks: List<Mark>, queue: List<Turn>, round: Size }

// An item to spread from, and how many of its links have been followed already.
type Turn { from: Size, done: Size = 0 }

// A mark only counts if it's from this round. Following `parent` leads to the item that stands for
// the search, and that item's `pending` is how many items the search has yet to spread from.
type Mark { round: Size, parent: Size, pending: Int }

pub fn Detours.new(item_count: Size) -> Detours {
  Detours {
    marks: List.filled_by(item_count, item => Mark { round: 0, parent: item, pending: 0 }),
    queue: [],
    round: 0,
  }
}

// Whether the rest of the item's group would be in one piece without it, if it is with it.
pub fn Detours.can_leave(edit self, item: Size, labels: [Size], neighbors: Neighbors) -> Bool {
  @round += 1
  @queue.clear()
  for start in neighbors[item] {
    if labels[start] == labels[item] {
      @marks[start] = Mark { round: @round, parent: start, pending: 1 }
      @queue.push(Turn { from: start })
    }
  }

  var searches = @queue.size, next = 0
  while searches > 1 {
    Turn { from, done } = @queue[next]
    next += 1
    search = @search_of(from)
    end = min(done + links_per_turn, neighbors[from].size)
    for to in neighbors[from][done..end] {
      if to == item or labels[to] != labels[item] { continue }
      if @marks[to].round != @round {
        @marks[to] = Mark { round: @round, parent: search, pending: 0 }
        @marks[search].pending += 1
        @queue.push(Turn { from: to })
      } else if @join(search, @search_of(to)) {
        searches -= 1
        if searches == 1 { return true }
      }
    }

    if end < neighbors[from].size {
      @queue.push(Turn { from, done: end })
    } else {
      @marks[search].pending -= 1
      if @marks[search].pending == 0 { return false }
    }
  }

  true
}

// Shortens the way as it goes.
fn Detours.search_of(edit self, item: Size) -> Size {
  var at = item
  while @marks[at].parent != at {
    grandparent = @marks[@marks[at].parent].parent
    @marks[at].parent = grandparent
    at = grandparent
  }

  at
}

// Returns false if they were one search already.
fn Detours.join(edit self, search: Size, other: Size) -> Bool {
  if other == search { return false }
  @marks[other].parent = search
  @marks[search].pending += @marks[other].pending
  true
}
