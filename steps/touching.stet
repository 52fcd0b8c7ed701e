// Works out which items touch. The other steps only see the answer, and never a link or a barrier.
import ../regions { Barrier, Link, separates, touch }

// For each item, the items that it touches, in ascending order.
pub type Neighbors = List<List<Size>>

// Every item that the links and barriers name has to be in `0..item_count`.
pub fn find_neighbors(item_count: Size, links: [Link], barriers: [Barrier]) -> Neighbors {
  claim result.size == item_count and lists_touching(result, links, barriers)
  claim every list in result { list.strictly_sorted((a, b) => a < b) }

  sides = Sides.of(barriers)
  var neighbors = List.filled(item_count, List<Size>())
  for at, (a, b) in links {
    invariant neighbors.size == item_count and lists_touching(neighbors, links[..at], barriers)

    if a != b and not sides.face(a, b) and not sides.face(b, a) {
      neighbors[a].push(b)
      neighbors[b].push(a)
    }
  }

  for edit list in neighbors {
    list.sort()
    list.dedup()
  }

  neighbors
}

// Whether these are exactly the pairs that touch.
pub spec fn lists_touching(neighbors: Neighbors, links: [Link], barriers: [Barrier]) -> Bool {
  (every a, list in neighbors {
    every b in list { b < neighbors.size and touch(links, barriers, a, b) }
  })
    and every a, list in neighbors {
      every b in 0..neighbors.size {
        if touch(links, barriers, a, b) { list.has(b) }
      }
    }
}

// The neighbors depend only on which pairs touch, and not on how the links and barriers say so.
pub proof fn neighbors_are_unique(
  these: Neighbors,
  those: Neighbors,
  links: [Link],
  barriers: [Barrier],
) {
  require these.size == those.size
  require lists_touching(these, links, barriers), lists_touching(those, links, barriers)
  require every list in these { list.strictly_sorted((a, b) => a < b) }
  require every list in those { list.strictly_sorted((a, b) => a < b) }
  claim identical(these, those)

  prove every item in 0..these.size { identical(these[item], those[item]) } by {
    same_members_sorted(these[item], those[item], (a, b) => a < b)
  }
}

// For each item, the barriers that have it on their one side, and on their other side. A long
// barrier separates far too many pairs to list them.
type Sides { one: Map<Int, Set<Int>>, other: Map<Int, Set<Int>> }

fn Sides.of(barriers: [Barrier]) -> Sides {
  claim every a: Int {
    every b: Int { result.face(a, b) == separates(barriers, a, b) }
  }

  Sides {
    one: lists_with(barriers.map(barrier => barrier.one_side)),
    other: lists_with(barriers.map(barrier => barrier.other_side)),
  }
}

// For each item, the positions of the lists that have it.
fn lists_with(lists: [List<Int>]) -> Map<Int, Set<Int>> {
  claim every item: Int {
    every number: Int {
      holds(result, item, number) == (0 <= number < lists.size and lists[number].has(item))
    }
  }

  var found = Map<Int, Set<Int>>()
  for number, list in lists {
    invariant every item: Int {
      every n: Int {
        holds(found, item, n) == (0 <= n < number and lists[n].has(item))
      }
    }

    for at, member in list {
      invariant every item: Int {
        every n: Int {
          holds(found, item, n)
            == ((0 <= n < number and lists[n].has(item)) or (n == number and list[..at].has(item)))
        }
      }

      _ = found.get_or_insert(member, Set()).add(number)
    }
  }

  found
}

spec fn holds(found: Map<Int, Set<Int>>, item: Int, number: Int) -> Bool {
  found.get(item) is some(numbers) and numbers.has(number)
}

// Whether some barrier has a on its one side and b on its other.
fn Sides.face(self, a: Int, b: Int) -> Bool {
  claim result == any number: Int { holds(@one, a, number) and holds(@other, b, number) }

  @one.get(a) is some(near) and @other.get(b) is some(far) and near.has_any(far)
}
