// The size and the mean of each group.
//
// A mean is never stored. One near 1e15 would be rounded to an eighth, which may be as much as its
// items differ by. Instead a group measures from one item, its anchor, and adds up how far its
// items are from that. So rounding is small beside their differences, and equal items have none at
// all.
import ../lemmas/settling { group_size }
import ./points { Points }

pub type Centers { groups: List<Center>, width: Size, sums: List<F64> }

// The anchor stays the same even if it leaves the group. `traffic` is the total size of the numbers
// that have been rounded on their way into the group's sums, which limits how wrong those can be.
type Center { size: Size = 0, anchor: Size = 0, traffic: F64 = 0.0 }

// A move has to save more than a billionth of what the item costs. Costs go by squared distances,
// so this is the same limit for a distance.
const clear_gain = (1.0 - 1e-9).sqrt()

// The most that a distance loses, for each feature, when a square is too small for an F64.
const underflow = 1e-161

pub fn Centers.of(points: Points, labels: [Size], count: Size) -> Centers {
  claim result.has_sizes_of(labels)

  var centers = Centers {
    groups: List.filled(count, Center {}),
    width: points.width,
    sums: List.filled(count * points.width, 0.0),
  }

  for item, label in labels { centers.add(label, item, points) }

  centers
}

pub fn Centers.size(self, label: Size) -> Size { @groups[label].size }

// Starts to fetch a group whose label is its anchor, since it will be priced soon.
pub inline fn Centers.prefetch(self, label: Size, points: Points) {
  @groups.prefetch(label)
  points.prefetch(label)
  for feature in 0..@width by 8 { @sums.prefetch(label * @width + feature) }
}

pub spec fn Centers.has_sizes_of(self, labels: [Size]) -> Bool {
  every label, center in @groups { center.size == group_size(labels, label) }
}

// Whether one group's size has changed by this much, and no other's has. An importer's proof of
// trading runs out of time without the claims that use this, though ours doesn't.
spec fn Centers.is_resized(self, before: Centers, label: Int, change: Int) -> Bool {
  @groups.size == before.groups.size and every each, center in @groups {
    center.size == before.groups[each].size + if each == label { change } else { 0 }
  }
}

pub fn Centers.add(edit self, label: Size, item: Size, points: Points) {
  claim @is_resized(old self, label, 1)

  if @groups[label].size == 0 { @groups[label].anchor = item }
  @add_copies(label, item, 1, points)
}

pub fn Centers.remove(edit self, label: Size, item: Size, points: Points) {
  require @size(label) > 1
  claim @is_resized(old self, label, -1)

  @add_copies(label, item, -1, points)
}

// Adds all of one group's items to another. The group `from` mustn't be used after that.
pub fn Centers.absorb(edit self, into: Size, from: Size, points: Points) {
  Center { size, anchor, traffic } = @groups[from]
  @add_copies(into, anchor, size, points)
  @groups[into].traffic += traffic
  for feature in 0..@width {
    @sums[into * @width + feature] += @sums[from * @width + feature]
    @groups[into].traffic += @sums[into * @width + feature].abs()
  }
}

inline fn Centers.add_copies(edit self, label: Size, item: Size, copies: Int, points: Points) {
  edit center = @groups[label]
  center.size += copies
  for feature in 0..@width {
    change = points.gap(item, center.anchor, feature) * F64(copies)
    edit sum = @sums[label * @width + feature]
    sum += change
    center.traffic += change.abs() + sum.abs()
  }
}

pub fn Centers.anchor(self, label: Size) -> Size { @groups[label].anchor }

// How far the group's mean is from its anchor.
pub inline fn Centers.offset(self, label: Size, feature: Int) -> F64 {
  @sums[label * @width + feature] / F64(@groups[label].size)
}

// From the item to the group's mean.
fn Centers.squared_distance(self, label: Size, item: Size, points: Points) -> F64 {
  var total = 0.0
  for feature in 0..@width {
    gap = points.gap(item, @groups[label].anchor, feature) - @offset(label, feature)
    total += gap * gap
  }

  total
}

// How far one group's mean is above another's in a feature.
pub inline fn Centers.gap(self, one: Size, other: Size, feature: Int, points: Points) -> F64 {
  points.gap(@anchor(one), @anchor(other), feature)
    + @offset(one, feature)
    - @offset(other, feature)
}

// How much the variation would rise if two groups became one. This is Ward's criterion.
pub fn Centers.cost_of_joining(self, one: Size, other: Size, points: Points) -> F64 {
  var total = 0.0
  for feature in 0..@width {
    gap = @gap(one, other, feature, points)
    total += gap * gap
  }

  total * joining_factor(@size(one), @size(other))
}

// What joining groups of these sizes costs, for each unit of squared distance between their means.
pub inline fn joining_factor(one: Size, other: Size) -> F64 {
  F64(one) * F64(other) / F64(one + other)
}

// How much the group's variation would rise if it took in the item.
pub fn Centers.cost_of_adding(self, label: Size, item: Size, points: Points) -> F64 {
  size = F64(@size(label))
  @squared_distance(label, item, points) * size / (size + 1.0)
}

// How much the group's variation would fall if it gave up the item, which is one of its own.
pub fn Centers.cost_of_keeping(self, label: Size, item: Size, points: Points) -> F64 {
  require @size(label) > 1

  size = F64(@size(label))
  @squared_distance(label, item, points) * size / (size - 1.0)
}

// Whether the other mean could become the nearer to the item, if this many items like it joined or
// left each group. Each of those shifts a mean by its distance divided by the group's size.
pub fn Centers.is_near_halfway(
  self,
  item: Size,
  one: Size,
  other: Size,
  moves: Int,
  points: Points,
) -> Bool {
  here = @squared_distance(one, item, points).sqrt()
  there = @squared_distance(other, item, points).sqrt()
  (there - here).abs() < F64(moves) * (here / F64(@size(one)) + there / F64(@size(other)))
}

// Whether a move with these costs lowers the variation, however the two means have been rounded.
pub fn Centers.is_sure_gain(self, from: Size, keeping: F64, to: Size, adding: F64) -> Bool {
  adding.sqrt() + @blur(to) < keeping.sqrt() * clear_gain - @blur(from)
}

// How wrong the square root of one of the group's costs can be, beyond its last few digits.
// Rounding moves the mean by at most 3 epsilons of the traffic for each item, and a cost is at most
// twice a squared distance.
fn Centers.blur(self, label: Size) -> F64 {
  Center { size, traffic, .. } = @groups[label]
  8.0 * F64.epsilon() * traffic / F64(size) + underflow * F64(@width)
}

// For each group, the sum of the squared distances from its items to their mean.
pub fn Centers.variations(self, points: Points, labels: [Size]) -> List<F64> {
  var variations = List.filled(@groups.size, 0.0)
  for item, label in labels { variations[label] += @squared_distance(label, item, points) }
  variations
}
