// Says which group each item is in. A group ends up as a region or an island.
import ../../regions { are_all_at }
import ../lemmas/wholeness { are_same_groups }

// Groups are numbered from 0 to count - 1.
pub type Partition { pub readonly labels: List<Size>, pub readonly count: Size }
  claim every label in @labels { label < @count }
  claim every label in 0..@count { @labels.has(label) }

// Items with equal labels are in the same group, and groups are numbered in order of their first
// items. Each label has to be less than `labels.size`.
pub fn Partition.of(labels: [Size]) -> Partition {
  claim are_same_groups(labels, result.labels)

  var numbers = List<Size?>.filled(labels.size, none), renumbered = List<Size>(), count = 0
  for at, label in labels {
    invariant renumbered.size == at and numbers.size == labels.size
    invariant every i in 0..at {
      labels[i] < numbers.size and numbers[labels[i]] == renumbered[i]
    }

    invariant every a in 0..numbers.size {
      if numbers[a] is some(n) {
        n < count and every b in 0..numbers.size {
          if numbers[b] == n { a == b }
        }
      }
    }

    number = numbers[label] else count
    if number == count {
      numbers[label] = number
      count += 1
    }

    renumbered.push(number)
  }

  Partition { labels: renumbered, count }
}

// No item has this label.
pub data EmptyGroup { label: Size }

// Each group keeps its label, which has to be less than `count`.
pub fn Partition.numbered(take labels: List<Size>, count: Size) -> Partition fails EmptyGroup {
  claim succeeds == every label in 0..count { labels.has(label) }
  claim if succeeds { result.labels == labels and result.count == count }

  var is_used = List.filled(count, false)
  for at, label in labels {
    invariant every each in 0..count { is_used[each] == labels[..at].has(each) }

    is_used[label] = true
  }

  if is_used.find(false) is some(label) { fail EmptyGroup { label } }
  Partition { labels, count }
}

// Each group's items, in ascending order.
pub fn Partition.members(self) -> List<List<Size>> {
  claim result.size == @count and every label, list in result { are_all_at(list, @labels, label) }
  claim every list in result { list.size > 0 }
  claim every label, list in result {
    list == range_list(0, @labels.size).filter(item => @labels[item] == label)
  }

  var members = List.filled(@count, List<Size>())
  for item, label in @labels { members[label].push(item) }

  members
}

expect Partition.of([3, 1, 3, 0]).members() == [[0, 2], [1], [3]]
expect Partition.of([3, 1, 3, 0]) == Partition { labels: [0, 1, 0, 2], count: 3 }
expect Partition.numbered([1, 0, 1], 2).members() == [[1], [0, 2]]
expect Partition.numbered([3, 0], 4) fails EmptyGroup { label: 1 }
