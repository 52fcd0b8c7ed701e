// Groups linked items, such as cells or districts, into connected regions of similar values that
// each meet a minimum weight and size.
//
// An item is known by its position in the list of items.

pub module

import ./steps/checking { check_input }
import ./steps/merging { merge }
import ./steps/points { Points }
import ./steps/reporting { report }
import ./steps/touching { find_neighbors }
import ./steps/trading { trade }

// The largest feature, above or below 0. Squared differences have to add up without overflowing.
pub const max_feature = 1e100

// Every item has the same number of features. The weight, such as a population or sales in cents,
// only counts toward a region's minimum.
pub data Item { features: List<F64>, weight: Int = 1 }

// Says that two items touch. Their order doesn't matter, and nor does a repeat or a link from an
// item to itself.
pub type Link = (Int, Int)

// Something like a river or a state line. No item on one side touches any item on the other,
// whatever the links say. A region can still go around a barrier, through items on neither side.
pub data Barrier { one_side: List<Int>, other_side: List<Int> }

// A region has to meet both minimums. If neither is set, each item is a region of its own.
pub data Options {
  min_weight: Int = 0,
  // The fewest items that a region may have.
  min_size: Int = 1,
  barriers: List<Barrier> = [],
  // Whether to measure each feature in standard deviations, taken over all the items. Set this if
  // the features have different units, or the one with the largest numbers decides everything.
  // Variation and contrast are then measured that way too, but profiles keep your units.
  standardize: Bool = false,
  // The most times that trading may go over the items, where 0 only merges. With none, it goes on
  // until no move helps.
  max_passes: Size? = none,
}

// Whether a group of items is heavy and large enough to be a region.
pub fn Options.qualifies(self, weight: Int, size: Int) -> Bool {
  weight >= @min_weight and size >= @min_size
}

// One feature's values in one region. `deviation` is the population standard deviation.
pub data Summary { mean: F64, deviation: F64, low: F64, high: F64 }

pub data Region {
  // In ascending order.
  members: List<Size>,
  // The sum of the members' weights.
  weight: Int,
  // A Summary for each feature.
  profile: List<Summary>,
  // The sum of the squared distances from the members' features to their mean.
  variation: F64,
}

// Where two regions touch. `first` and `second` are positions in a Grouping's `regions`, and
// `first` is the lower.
pub data Border {
  first: Size,
  second: Size,
  // How many pairs of items touch across the border.
  length: Size,
  // The mean distance between the features of those pairs.
  contrast: F64,
}

// Items that touch only each other, and together are too light or too few to be a region.
pub data Island { members: List<Size>, weight: Int }

// A position in a Grouping's `regions` or `islands`.
pub type Place = region(Size) | island(Size)

// Regions and islands are in order of their first members.
pub data Grouping {
  regions: List<Region>,
  islands: List<Island>,
  // Where each item ended up.
  places: List<Place>,
  // In order of `first`, and then of `second`.
  borders: List<Border>,
}

// The total variation inside the regions. Lower is better.
pub fn Grouping.variation(self) -> F64 { @regions.sum(region => region.variation) }

// Why the input was refused. `item`, `link`, `barrier` and `feature` are positions in their lists.
pub type Problem =
  | negative_minimum
  | wrong_feature_count(item: Int, expected: Int, found: Int)
  | feature_out_of_range(item: Int, feature: Int)
  | negative_weight(item: Int)
  | total_weight_too_large
  | unknown_item_in_link(link: Int, item: Int)
  | unknown_item_in_barrier(barrier: Int, item: Int)
  | item_on_both_sides(barrier: Int, item: Int)

Problem is Shown {
  fn text(self) -> Text {
    match self {
      :negative_minimum => "min_weight and min_size can't be negative"
      :wrong_feature_count(item, expected, found) =>
        "item {item} has {found.with_noun("feature", "features")}, but item 0 has {expected}"
      :feature_out_of_range(item, feature) =>
        "feature {feature} of item {item} isn't a number from -{max_feature} to {max_feature}"
      :negative_weight(item) => "item {item} has a negative weight"
      :total_weight_too_large => "the weights add up to more than {Int.max_value()}"
      :unknown_item_in_link(link, item) => "link {link} names item {item}, which doesn't exist"
      :unknown_item_in_barrier(barrier, item) =>
        "barrier {barrier} names item {item}, which doesn't exist"
      :item_on_both_sides(barrier, item) => "item {item} is on both sides of barrier {barrier}"
    }
  }
}

// Divides the items into regions. The same input always gives the same answer.
pub fn group(items: [Item], links: [Link], options: Options) -> Grouping fails Problem {
  check_input(items, links, options)
  neighbors = find_neighbors(items.size, links, options.barriers)
  points = if options.standardize { Points.standardized(items) } else { Points.of(items) }
  merged = merge(items, points, neighbors, options)
  traded = trade(items, points, neighbors, merged, options)
  report(items, points, neighbors, traded, options)
}

// The links of a grid whose cells are numbered row by row. A cell touches those that share a side
// with it.
pub fn grid_links(width: Size, height: Size) -> List<Link> {
  var links = List<Link>()
  for cell in 0..width * height {
    if cell % width + 1 < width { links.push((cell, cell + 1)) }
    if cell / width + 1 < height { links.push((cell, cell + width)) }
  }

  links
}

// The claims are written in terms of these definitions, which are never compiled.

// Whether two items are linked, and not on opposite sides of any barrier.
pub spec fn touch(links: [Link], barriers: [Barrier], a: Int, b: Int) -> Bool {
  a != b
    and (links.has((a, b)) or links.has((b, a)))
    and not separates(barriers, a, b)
    and not separates(barriers, b, a)
}

pub spec fn separates(barriers: [Barrier], a: Int, b: Int) -> Bool {
  any barrier in barriers { barrier.one_side.has(a) and barrier.other_side.has(b) }
}
