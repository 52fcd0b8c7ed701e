// Works out which items touch. The other steps only see the answer, and never a link or a barrier.
import ../regions { Barrier, Link }

// For each item, the items that it touches, in ascending order.
pub type Neighbors = List<List<Size>>

// Every item that the links and barriers name has to be in `0..item_count`.
pub fn find_neighbors(item_count: Size, links: [Link], barriers: [Barrier]) -> Neighbors {
  sides = Sides.of(barriers)
  var neighbors = List.filled(item_count, List<Size>())
  for (a, b) in links {
    if a != b and not sides.face(a, b) and not sides.face(b, a) {
      neighbors[a].push(b)
      neighbors[b].push(a)
    }
  }

  for edit list in neighbors {
    list.sort()
    list.dedup()
  }

  neighbors
}

// For each item, the barriers that have it on their one side, and on their other side. A long
// barrier separates far too many pairs to list them.
type Sides { one: Map<Int, Set<Int>>, other: Map<Int, Set<Int>> }

fn Sides.of(barriers: [Barrier]) -> Sides {
  var one = Map<Int, Set<Int>>(), other = Map<Int, Set<Int>>()
  for number, barrier in barriers {
    for item in barrier.one_side { _ = one.get_or_insert(item, Set()).add(number) }
    for item in barrier.other_side { _ = other.get_or_insert(item, Set()).add(number) }
  }

  Sides { one, other }
}

// Whether some barrier has a on its one side and b on its other.
fn Sides.face(self, a: Int, b: Int) -> Bool {
  @one.get(a) is some(near) and @other.get(b) is some(far) and near.has_any(far)
}
