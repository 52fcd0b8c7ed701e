// The size and the mean of each group.
import ./points { Points, joining_cost, squared_distance }

// It keeps running means and not sums, so that equal values have exactly that value as their mean.
pub type Centers { pub readonly sizes: List<Size>, means: Points }

pub fn Centers.of(points: Points, labels: [Size], count: Size) -> Centers {
  var centers = Centers { sizes: List.filled(count, 0), means: Points.zeros(count, points.width) }

  for item, label in labels { centers.add(label, points.row(item)) }
  centers
}

pub fn Centers.add(edit self, label: Size, point: [F64]) {
  @sizes[label] += 1
  size = F64(@sizes[label])
  edit mean = @means.row(label)
  for k, value in point { mean[k] += (value - mean[k]) / size }
}

pub fn Centers.remove(edit self, label: Size, point: [F64]) {
  require @sizes[label] > 1

  @sizes[label] -= 1
  size = F64(@sizes[label])
  edit mean = @means.row(label)
  for k, value in point { mean[k] -= (value - mean[k]) / size }
}

// How much the group's variation would rise if it took in the point.
pub fn Centers.cost_of_adding(self, label: Size, point: [F64]) -> F64 {
  joining_cost(@means.row(label), @sizes[label], point, 1)
}

// How much the group's variation would fall if it gave up the point, which is one of its own.
pub fn Centers.cost_of_keeping(self, label: Size, point: [F64]) -> F64 {
  require @sizes[label] > 1

  size = F64(@sizes[label])
  squared_distance(@means.row(label), point) * size / (size - 1.0)
}

// For each group, the sum of the squared distances from its items to their mean.
pub fn Centers.variations(self, points: Points, labels: [Size]) -> List<F64> {
  var variations = List.filled(@sizes.size, 0.0)
  for item, label in labels {
    variations[label] += squared_distance(points.row(item), @means.row(label))
  }

  variations
}
