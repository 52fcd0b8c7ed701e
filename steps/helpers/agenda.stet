// Keeps track of which items are worth another turn at trading.
//
// An item that stayed where it was would do so again, until one of its neighbors moves, or its own
// region or one that it touches changes.
import ../touching { Neighbors }

// Items `beside_moves` go first, since they're by far the likeliest to move. `close_calls` are
// next, or else each step of a short border would have to wait for the whole of a long one.
pub type Agenda { beside_moves: Line, close_calls: Watch, others: Watch }

// `watchers` has, for each region, the items that join the line when it next changes.
type Watch { line: Line, watchers: List<List<Size>> }

pub fn Agenda.new(item_count: Size, region_count: Size) -> Agenda {
  empty = Watch { line: Line.new(item_count), watchers: List.filled(region_count, List<Size>()) }
  var agenda = Agenda { beside_moves: Line.new(item_count), close_calls: empty, others: empty }
  for item in 0..item_count { agenda.others.line.join(item) }
  agenda
}

pub fn Agenda.next(edit self) -> Size? {
  @beside_moves.next() else @close_calls.line.next() else @others.line.next()
}

// If the item is on a border, it gets a turn when the region on either side changes.
pub fn Agenda.watch(
  edit self,
  item: Size,
  is_close_call: Bool,
  labels: [Size],
  neighbors: Neighbors,
) {
  edit watch = if is_close_call { @close_calls } else { @others }
  for neighbor in neighbors[item] {
    if labels[neighbor] == labels[item] { continue }
    for label in [labels[item], labels[neighbor]] {
      if watch.watchers[label].last() != item { watch.watchers[label].push(item) }
    }
  }
}

// The region that the item left and the one that it joined each have one of its neighbors.
pub fn Agenda.note_move(edit self, item: Size, labels: [Size], neighbors: Neighbors) {
  for neighbor in neighbors[item] {
    @beside_moves.join(neighbor)
    @close_calls.wake(labels[neighbor])
    @others.wake(labels[neighbor])
  }
}

fn Watch.wake(edit self, label: Size) {
  while @watchers[label].pop() is some(watcher) { @line.join(watcher) }
}

// A queue that has each item at most once.
type Line { queue: Deque<Size>, is_queued: List<Bool> }

fn Line.new(item_count: Size) -> Line {
  Line { queue: Deque(), is_queued: List.filled(item_count, false) }
}

fn Line.join(edit self, item: Size) {
  if not replace(edit @is_queued[item], true) { @queue.push_back(item) }
}

fn Line.next(edit self) -> Size? {
  item = try @queue.pop_front()
  @is_queued[item] = false
  item
}
