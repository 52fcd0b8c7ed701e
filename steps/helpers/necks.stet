// Finds every neck at once. A neck is an item whose group would fall apart without it, which is
// also called an articulation point. This is Tarjan's depth-first search, with a stack of its own
// since a region can be millions of items deep.
import ../touching { Neighbors }

// An item on the current path. `low` is the least depth that it or anything below it touches, and
// `done` is how many of its neighbors have been looked at.
type Step { item: Size, low: Int, done: Size = 0 }

const unseen = -1

// Says for each item whether it's a neck.
pub fn find_necks(labels: [Size], neighbors: Neighbors) -> List<Bool> {
  var is_neck = List.filled(labels.size, false), depths = List.filled(labels.size, unseen)
  var path = List<Step>()
  for root, label in labels {
    if depths[root] != unseen { continue }
    depths[root] = 0
    path.push(Step { item: root, low: 0 })
    var branches = 0
    while edit path.last() is some(step) {
      if neighbors[step.item].get(step.done) is some(next) {
        step.done += 1
        if labels[next] != label { continue }
        if depths[next] != unseen {
          step.low = min(step.low, depths[next])
        } else {
          depths[next] = path.size
          path.push(Step { item: next, low: path.size })
        }
      } else {
        low = step.low
        _ = path.pop()
        edit parent = path.last() else break
        parent.low = min(parent.low, low)
        if low >= depths[parent.item] { is_neck[parent.item] = true }
        if parent.item == root { branches += 1 }
      }
    }

    // Nothing is above the root, so it's only a neck if it holds two branches together.
    is_neck[root] = branches > 1
  }

  is_neck
}
