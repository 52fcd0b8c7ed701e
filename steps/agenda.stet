// Keeps track of which items are worth another turn at trading.
//
// An item that stayed where it was would do so again, until one of its neighbors moves, or its own
// region or one that it touches changes.
import ./touching { Neighbors }

// Items `beside_moves` go first, since they're by far the likeliest to move. `watchers` has, for
// each region, the items that go on `others` when it next changes.
pub type Agenda { beside_moves: Line, others: Line, watchers: List<List<Size>> }

pub fn Agenda.new(item_count: Size, region_count: Size) -> Agenda {
  var others = Line.new(item_count)
  for item in 0..item_count { others.join(item) }
  watchers = List.filled(region_count, List<Size>())
  Agenda { beside_moves: Line.new(item_count), others, watchers }
}

pub fn Agenda.next(edit self) -> Size? { @beside_moves.next() else @others.next() }

// If the item is on a border, it gets a turn when the region on either side changes.
pub fn Agenda.watch(edit self, item: Size, labels: [Size], neighbors: Neighbors) {
  for neighbor in neighbors[item] {
    if labels[neighbor] == labels[item] { continue }
    for label in [labels[item], labels[neighbor]] {
      if @watchers[label].last() != item { @watchers[label].push(item) }
    }
  }
}

// The region that the item left and the one that it joined each have one of its neighbors.
pub fn Agenda.note_move(edit self, item: Size, labels: [Size], neighbors: Neighbors) {
  for neighbor in neighbors[item] {
    @beside_moves.join(neighbor)
    while @watchers[labels[neighbor]].pop() is some(watcher) { @others.join(watcher) }
  }
}

// A queue that has each item at most once.
type Line { queue: Deque<Size>, is_queued: List<Bool> }

fn Line.new(item_count: Size) -> Line {
  Line { queue: Deque(), is_queued: List.filled(item_count, false) }
}

fn Line.join(edit self, item: Size) {
  if not replace(edit @is_queued[item], true) { @queue.push_back(item) }
}

fn Line.next(edit self) -> Size? {
  item = try @queue.pop_front()
  @is_queued[item] = false
  item
}
