import random
import ../../regions { Item }

// These means are rounded by about 1e-16, so one that equals the group's can cost this in place
// of 0.
const rounded_zero = 1e-30

// The tests of joining have maps too small for a result to stand for long before it's overturned.
fn check_each_rival(seed: Int) {
  var rng = random.new(seed)
  (width, error) = (rng.between(1, 4), each(0.0, 1e-6, 1.0))
  items = List.filled_by(300, _ => Item {
    features: List.filled_by(width, _ => F64(rng.below(3)) + error * rng.normal()),
  })

  // Group 0 starts with item 0, and the neighbors have up to a few items each.
  points = Points.of(items)
  labels = List<Size>.filled_by(300, item => if item < 200 { item } else { 1 + rng.below(199) })
  var centers = Centers.of(points, labels, 200), left = List<Size>.filled_by(199, at => at + 1)
  var shelf =
    Shelf.of(0, left.map(neighbor => Entry { id: CrossingId(neighbor), neighbor }), centers, points)
  while left.map(other => centers.cost_of_joining(0, other, points)).min() is some(least) {
    expect shelf.take_rival(least * (1.0 - 1e-12), centers, points) is none
    taken = Int(shelf.take_rival(F64.infinity(), centers, points) else panic("some are left"))
    expect left.has(taken)
      and centers.cost_of_joining(0, taken, points) <= max(least * (1.0 + 1e-12), rounded_zero)
    left.retain(other => other != taken)
    expect shelf.count == left.size and shelf.ids().map(id => Size(Int(id))).sorted() == left
    for _ in 0..rng.below(3) { centers.add(0, rng.below(300), points) }
  }
}

test "a shelf gives up the cheapest neighbor, wherever the group's mean has gone" (seed: Int) {
  check_each_rival(seed)
}

test "either of two equal neighbors may be given up, though their costs round differently" {
  check_each_rival(858993459210)
}

test "two neighbors that are a billionth apart are told apart once the mean comes close" {
  check_each_rival(186760)
}
