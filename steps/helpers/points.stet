// Rows of features, and the arithmetic on them.
import math
import ../../regions { Item, Summary }

// Rows of the same width, stored end to end. A difference in a feature is multiplied by its scale.
// Scaling the values themselves would round away the differences between large ones.
pub type Points { pub readonly width: Size, values: List<F64>, scales: List<F64> }

pub fn Points.of(items: [Item], standardize: Bool = false) -> Points {
  if standardize { Points.standardized(items) } else { Points.as_given(items) }
}

fn Points.as_given(items: [Item]) -> Points {
  var values = List<F64>()
  for item in items { values.extend(item.features) }
  width = items.first()?.features.size else 0
  Points { width, values, scales: List.filled(width, 1.0) }
}

// The items' features, each measured in its standard deviation. Those that count as constant are
// left out, so that they can't affect anything.
fn Points.standardized(items: [Item]) -> Points {
  var kept = List<Size>(), scales = List<F64>()
  for feature in 0..(items.first()?.features.size else 0) {
    Summary { deviation, low, high, .. } = summarize(items.map(item => item.features[feature]))

    // Close to the limit, this product is exact, and one with 1e-15 wouldn't be.
    if (high - low) * 1e15 <= max(low.abs(), high.abs()) { continue }
    kept.push(feature)

    // Dividing by less would overflow. Such a feature adds nothing to any distance as it is.
    scales.push(if deviation >= F64.smallest_normal() { 1.0 / deviation } else { 1.0 })
  }

  var values = List<F64>()
  for item in items {
    for feature in kept { values.push(item.features[feature]) }
  }

  Points { width: kept.size, values, scales }
}

// How far item a is above item b in one feature.
pub inline fn Points.gap(self, a: Size, b: Size, feature: Int) -> F64 {
  (@values[a * @width + feature] - @values[b * @width + feature]) * @scales[feature]
}

// Starts to fetch an item's features, which will be read soon.
pub inline fn Points.prefetch(self, item: Size) {
  for feature in 0..@width by 8 { @values.prefetch(item * @width + feature) }
}

pub fn Points.distance(self, a: Size, b: Size) -> F64 {
  var total = 0.0
  for feature in 0..@width { total += @gap(a, b, feature).powi(2) }
  total.sqrt()
}

pub fn summarize(values: [F64]) -> Summary {
  require not values.is_empty()

  var low = values[0], high = values[0]
  for value in values {
    low = min(low, value)
    high = max(high, value)
  }

  if low == high { return Summary { mean: low, deviation: 0.0, low, high } }

  // A running mean would stop moving once its steps were too small for its last digit.
  count = F64(values.size)
  mean = math.exact_sum(values) / count

  // Rounding the mean can move it by as much as the values differ, so that's taken back out. Gaps
  // are squared as fractions of the range, so that tiny ones don't round to 0.
  rounding = values.sum(value => value - mean) / count
  squares = values.sum(value => ((value - mean - rounding) / (high - low)).powi(2))
  Summary {
    mean: mean.clamp(low, high),
    deviation: (squares / count).sqrt() * (high - low),
    low,
    high,
  }
}
