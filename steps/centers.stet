// The size and the mean of each group.
import ./partition { Partition }
import ./points { Points, squared_distance }

// It keeps running means and not sums, so that equal values have exactly that value as their mean.
pub type Centers { pub readonly sizes: List<Size>, means: Points }

pub fn Centers.of(points: Points, partition: Partition) -> Centers {
  var centers = Centers {
    sizes: List.filled(partition.count, 0),
    means: Points.zeros(partition.count, points.width),
  }

  for item, label in partition.labels { centers.add(label, points.row(item)) }
  centers
}

pub fn Centers.add(edit self, label: Size, point: [F64]) {
  @sizes[label] += 1
  size = F64(@sizes[label])
  edit mean = @means.row(label)
  for k, value in point { mean[k] += (value - mean[k]) / size }
}

// For each group, the sum of the squared distances from its items to their mean.
pub fn Centers.variations(self, points: Points, partition: Partition) -> List<F64> {
  var variations = List.filled(partition.count, 0.0)
  for item, label in partition.labels {
    variations[label] += squared_distance(points.row(item), @means.row(label))
  }

  variations
}
