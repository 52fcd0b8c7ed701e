// Groups linked items, such as cells or districts, into connected regions of similar values that
// each meet a minimum weight and size.
//
// An item is known by its position in the list of items.

pub module

import ./steps/reassigning { hand_over }
import ./steps/running { run_steps }
import ./steps/touching { find_neighbors }

// The largest feature, above or below 0. Squared differences have to add up without overflowing.
pub const max_feature = 1e100

// Every item has the same number of features. The weight, such as a population or sales in cents,
// only counts toward a region's minimum and maximum.
pub data Item { features: List<F64>, weight: Int = 1 }

// Says that two items touch. Their order doesn't matter, and nor does a repeat or a link from an
// item to itself.
pub type Link = (Int, Int)

// Something like a river or a state line. No item on one side touches any item on the other,
// whatever the links say. A region can still go around a barrier, through items on neither side.
pub data Barrier { one_side: List<Int>, other_side: List<Int> }

// A region has to meet both minimums. With no minimum or count, each item is a region of its own.
pub data Options {
  min_weight: Int = 0,
  // The fewest items that a region may have.
  min_size: Int = 1,
  barriers: List<Barrier> = [],
  // Whether to measure each feature in standard deviations, taken over all the items. Set this if
  // the features have different units, or the one with the largest numbers decides everything.
  // Variation and contrast are then measured that way too, but profiles keep your units. A feature
  // counts as constant, and adds nothing to either, if its highest and lowest values differ by no
  // more than 1e-15 times the larger of their absolute values.
  standardize: Bool = false,
  // The most passes that trading may make. With 0 nothing is traded, but merging, redrawing and
  // joining still happen. Each pass takes time roughly in proportion to the map. With none, trading
  // goes on until no move helps. A call that has to try again for its count or maximum may make
  // this many each time.
  max_passes: Size? = none,
  // How many regions to make, not counting islands. There may be fewer if the minimums are in the
  // way, and there are more only if more separate parts of the map than this meet the minimums.
  region_count: Int? = none,
  // The most that a region should weigh. The minimums and the count come first, so a region may
  // still be above it, and is then listed in `overweight`.
  max_weight: Int? = none,
}

// Whether a group of items is heavy and large enough to be a region.
pub fn Options.qualifies(self, weight: Int, size: Int) -> Bool {
  weight >= @min_weight and size >= @min_size
}

// Whether a region of this weight is above the maximum.
pub fn Options.is_overweight(self, weight: Int) -> Bool {
  @max_weight is some(maximum) and weight > maximum
}

// One feature's values in one region. `deviation` is the population standard deviation.
pub data Summary { mean: F64, deviation: F64, low: F64, high: F64 }

pub data Region {
  // In ascending order.
  members: List<Size>,
  // The sum of the members' weights.
  weight: Int,
  // A Summary for each feature.
  profile: List<Summary>,
  // The sum of the squared distances from the members' features to their mean.
  variation: F64,
}

// Where two regions touch. `first` and `second` are positions in a Grouping's `regions`, and
// `first` is the lower.
pub data Border {
  first: Size,
  second: Size,
  // How many pairs of items touch across the border.
  length: Size,
  // The mean distance between the features of those pairs.
  contrast: F64,
}

// Items that touch only each other, and together are too light or too few to be a region.
pub data Island { members: List<Size>, weight: Int }

// A position in a Grouping's `regions` or `islands`.
pub type Place = region(Size) | island(Size)

// `group` puts regions and islands in order of their first members, and `reassign` leaves each at
// its position.
pub data Grouping {
  regions: List<Region>,
  islands: List<Island>,
  // Where each item ended up.
  places: List<Place>,
  // In order of `first`, and then of `second`.
  borders: List<Border>,
  // The positions in `regions` of those that are above `max_weight`, in ascending order.
  overweight: List<Size> = [],
}

// The total variation inside the regions. Lower is better.
pub fn Grouping.variation(self) -> F64 { @regions.sum(region => region.variation) }

// Why a call was refused. Items, features, links, barriers, regions and islands are named by their
// positions in their lists.
pub type Problem =
  | negative_minimum
  | wrong_feature_count(item: Int, expected: Int, found: Int)
  | feature_out_of_range(item: Int, feature: Int)
  | negative_weight(item: Int)
  | total_weight_too_large
  | unknown_item_in_link(link: Int, item: Int)
  | unknown_item_in_barrier(barrier: Int, item: Int)
  | item_on_both_sides(barrier: Int, item: Int)
  | region_count_under_one
  | max_weight_under_min_weight
  // The rest only come from `reassign`.
  | wrong_item_count(in_items: Int, in_answer: Int)
  | inconsistent_answer
  | unknown_item(item: Int)
  | unknown_region(region: Int)
  | item_on_island(item: Int)
  | region_left_empty(region: Int)
  | region_under_minimum(region: Int)
  | region_in_pieces(region: Int)
  // These two mean that the earlier answer was for other items, links or options.
  | no_longer_an_island(island: Int)
  | too_many_regions

Problem is Shown {
  fn text(self) -> Text {
    match self {
      :negative_minimum => "min_weight and min_size can't be negative"
      :wrong_feature_count(item, expected, found) =>
        "item {item} has {found.with_noun("feature", "features")}, but item 0 has {expected}"
      :feature_out_of_range(item, feature) =>
        "feature {feature} of item {item} isn't a number from -{max_feature} to {max_feature}"
      :negative_weight(item) => "item {item} has a negative weight"
      :total_weight_too_large => "the weights add up to more than {Int.max_value()}"
      :unknown_item_in_link(link, item) => "link {link} names item {item}, which doesn't exist"
      :unknown_item_in_barrier(barrier, item) =>
        "barrier {barrier} names item {item}, which doesn't exist"
      :item_on_both_sides(barrier, item) => "item {item} is on both sides of barrier {barrier}"
      :region_count_under_one => "region_count can't be less than 1"
      :max_weight_under_min_weight => "max_weight can't be less than min_weight"
      :wrong_item_count(in_items, in_answer) =>
        "the earlier answer has {in_answer.with_noun("item", "items")}, but the map has {in_items}"
      :inconsistent_answer => "the earlier answer's places and members don't agree"
      :unknown_item(item) => "item {item} doesn't exist"
      :unknown_region(region) => "region {region} doesn't exist"
      :item_on_island(item) => "item {item} is on an island, so it can't join a region"
      :region_left_empty(region) => "region {region} would have no items left"
      :region_under_minimum(region) => "region {region} would be under min_weight or min_size"
      :region_in_pieces(region) => "region {region} wouldn't be in one piece"
      :no_longer_an_island(island) => "the earlier answer's island {island} is no longer an island"
      :too_many_regions => "the earlier answer has more regions than region_count"
    }
  }
}

// Divides the items into regions. The same input always gives the same answer.
pub fn group(items: [Item], links: [Link], options: Options) -> Grouping fails Problem {
  claim fails == not is_valid_input(items, links, options)
  claim if succeeds {
    result.places.size == items.size and result.lists_each_item_once()
  }

  claim if succeeds { result.has_no_empty_group() }
  claim if succeeds { result.follows_minimums(items, options) }
  claim if succeeds { result.is_connected(links, options.barriers) }
  claim if succeeds { result.has_isolated_islands(links, options.barriers) }
  claim if succeeds { result.has_real_borders(links, options.barriers) }
  claim if succeeds { result.has_every_border(links, options.barriers) }
  claim if succeeds { result.lists_overweight(options) }
  claim if succeeds { result.is_within_count(links, options) }

  run_steps(items, links, options)
}

// Gives the `moved` items, all at once, to the region at position `to` in an earlier answer for the
// same map. That may raise the variation, or put the region above the maximum. But it's refused if
// any region would end up empty, under a minimum or in pieces. Every figure is worked out afresh.
pub fn reassign(
  items: [Item],
  links: [Link],
  options: Options,
  earlier: Grouping,
  moved: [Int],
  to: Int,
) -> Grouping fails Problem {
  spec is_valid =
    is_valid_input(items, links, options) and earlier.is_valid_request(items.size, moved, to)
  claim if succeeds { is_valid }

  // A valid request is only refused if carrying it out would break a rule.
  claim if fails and is_valid {
    every answer: Grouping {
      not (answer.is_after_moving(earlier, moved, to) and answer.keeps_rules(items, links, options))
    }
  }

  claim if succeeds { result.is_after_moving(earlier, moved, to) }
  claim if succeeds { result.keeps_rules(items, links, options) }
  claim if succeeds { result.has_real_borders(links, options.barriers) }
  claim if succeeds { result.has_every_border(links, options.barriers) }
  claim if succeeds { result.lists_overweight(options) }

  hand_over(items, links, options, earlier, moved, to)
}

// Reordering, reversing or repeating links doesn't change the answer, and nor does adding one from
// an item to itself, or across a barrier.
pub proof fn only_touching_matters(items: [Item], links: [Link], others: [Link], options: Options) {
  require every a: Int {
    every b: Int {
      touch(links, options.barriers, a, b) == touch(others, options.barriers, a, b)
    }
  }

  claim if group(items, links, options) returns one {
    if group(items, others, options) returns other { identical(one, other) }
  } by {
    touching.neighbors_are_unique(
      find_neighbors(items.size, links, options.barriers),
      find_neighbors(items.size, others, options.barriers),
      links,
      options.barriers,
    )
  }
}

// The links of a grid whose cells are numbered row by row. A cell touches those that share a side
// with it.
pub fn grid_links(width: Size, height: Size) -> List<Link> {
  var links = List<Link>()
  for cell in 0..width * height {
    if cell % width + 1 < width { links.push((cell, cell + 1)) }
    if cell / width + 1 < height { links.push((cell, cell + width)) }
  }

  links
}

// The claims are written in terms of these definitions, which are never compiled.

// Whether two items are linked, and not on opposite sides of any barrier.
pub spec fn touch(links: [Link], barriers: [Barrier], a: Int, b: Int) -> Bool {
  a != b
    and (links.has((a, b)) or links.has((b, a)))
    and not separates(barriers, a, b)
    and not separates(barriers, b, a)
}

pub spec fn separates(barriers: [Barrier], a: Int, b: Int) -> Bool {
  any barrier in barriers { barrier.one_side.has(a) and barrier.other_side.has(b) }
}

pub spec fn is_valid_input(items: [Item], links: [Link], options: Options) -> Bool {
  options.min_weight >= 0
    and options.min_size >= 0
    and (options.region_count else 1) >= 1
    and (options.max_weight else options.min_weight) >= options.min_weight
    and has_valid_features(items)
    and has_valid_weights(items)
    and (every link in links { 0 <= link.0 < items.size and 0 <= link.1 < items.size })
    and every barrier in options.barriers { barrier.is_valid(items.size) }
}

pub spec fn has_valid_features(items: [Item]) -> Bool {
  every item in items {
    item.features.size == items[0].features.size
      and every value in item.features { value.abs() <= max_feature }
  }
}

pub spec fn has_valid_weights(items: [Item]) -> Bool {
  (every item in items { item.weight >= 0 }) and items.sum(item => item.weight) <= Int.max_value()
}

pub spec fn Barrier.is_valid(self, item_count: Int) -> Bool {
  (every item in @one_side { 0 <= item < item_count })
    and every item in @other_side { 0 <= item < item_count and not @one_side.has(item) }
}

// The earlier answer is in good order, and has each of the items and the region.
pub spec fn Grouping.is_valid_request(self, item_count: Int, moved: [Int], to: Int) -> Bool {
  @places.size == item_count
    and @lists_each_item_once()
    and @has_no_empty_group()
    and (every item in moved { 0 <= item < item_count and @places[item] is :region(_) })
    and 0 <= to < @regions.size
}

// The moved items are in region `to`, and every other item's region or island is at the position
// where it was.
pub spec fn Grouping.is_after_moving(self, earlier: Grouping, moved: [Int], to: Int) -> Bool {
  @regions.size == earlier.regions.size
    and @islands.size == earlier.islands.size
    and @places.size == earlier.places.size
    and every item, place in @places {
      if moved.has(item) {
        place is :region(number) and number == to
      } else {
        place == earlier.places[item]
      }
    }
}

// The rules about which items may make up the regions and islands.
pub spec fn Grouping.keeps_rules(self, items: [Item], links: [Link], options: Options) -> Bool {
  @lists_each_item_once()
    and @has_no_empty_group()
    and @follows_minimums(items, options)
    and @is_connected(links, options.barriers)
    and @has_isolated_islands(links, options.barriers)
    and @is_within_count(links, options)
}

// Each item is a member of the one region or island that its place names, and of no other.
pub spec fn Grouping.lists_each_item_once(self) -> Bool {
  (every place in @places {
    match place {
      :region(number) => number < @regions.size
      :island(number) => number < @islands.size
    }
  })
    and (every number, region in @regions { are_all_at(region.members, @places, :region(number)) })
    and every number, island in @islands { are_all_at(island.members, @places, :island(number)) }
}

// The members are just the items that have this value, in ascending order and with no repeats.
pub spec fn are_all_at<T: Exact + Equal>(members: [Size], places: [T], place: T) -> Bool {
  (every member in members { member < places.size and places[member] == place })
    and (every item in 0..places.size {
      if places[item] == place { members.has(item) }
    })
    and every i in 1..members.size { members[i - 1] < members[i] }
}

pub spec fn Grouping.has_no_empty_group(self) -> Bool {
  (every region in @regions { region.members.size > 0 })
    and every island in @islands { island.members.size > 0 }
}

// Every region meets both minimums, and no island does, going by their members' own weights.
pub spec fn Grouping.follows_minimums(self, items: [Item], options: Options) -> Bool {
  (every region in @regions {
    region.weight == weight_of(region.members, items)
      and region.weight >= options.min_weight
      and region.members.size >= options.min_size
  })
    and every island in @islands {
      island.weight == weight_of(island.members, items)
        and (island.weight < options.min_weight or island.members.size < options.min_size)
    }
}

// There are no more regions than were asked for, unless no two of them touch.
pub spec fn Grouping.is_within_count(self, links: [Link], options: Options) -> Bool {
  @regions.size <= (options.region_count else @regions.size) or every a in 0..@places.size {
    every b in 0..@places.size {
      if touch(links, options.barriers, a, b) { @places[a] == @places[b] }
    }
  }
}

// Just the regions that are above the maximum are listed, in ascending order and with no repeats.
pub spec fn Grouping.lists_overweight(self, options: Options) -> Bool {
  (every number in @overweight { number < @regions.size })
    and (every number, region in @regions {
      @overweight.has(number) == (options.max_weight is some(maximum) and region.weight > maximum)
    })
    and every i in 1..@overweight.size { @overweight[i - 1] < @overweight[i] }
}

pub spec fn weight_of(members: [Size], items: [Item]) -> Int {
  members.sum(member => if member < items.size { items[member].weight } else { 0 })
}

// Paint each item black or white, so that items that touch inside a region or an island have the
// same color. If one of those were in two pieces, they could have different colors.
pub spec fn Grouping.is_connected(self, links: [Link], barriers: [Barrier]) -> Bool {
  every colors: List<Bool> {
    if colors.size == @places.size and @is_painted_along(colors, links, barriers) {
      every a in 0..@places.size {
        every b in 0..@places.size {
          if @places[a] == @places[b] { colors[a] == colors[b] }
        }
      }
    }
  }
}

pub spec fn Grouping.is_painted_along(
  self,
  colors: [Bool],
  links: [Link],
  barriers: [Barrier],
) -> Bool {
  colors.size == @places.size and every a in 0..@places.size {
    every b in 0..@places.size {
      if @places[a] == @places[b] and touch(links, barriers, a, b) { colors[a] == colors[b] }
    }
  }
}

// Nothing on an island touches anything off it.
pub spec fn Grouping.has_isolated_islands(self, links: [Link], barriers: [Barrier]) -> Bool {
  every a in 0..@places.size {
    every b in 0..@places.size {
      if @places[a] is :island(_) and touch(links, barriers, a, b) { @places[b] == @places[a] }
    }
  }
}

// A border is only reported between two regions that touch.
pub spec fn Grouping.has_real_borders(self, links: [Link], barriers: [Barrier]) -> Bool {
  every border in @borders {
    border.first < border.second and any a in 0..@places.size {
      any b in 0..@places.size {
        @places[a] == :region(border.first)
          and @places[b] == :region(border.second)
          and touch(links, barriers, a, b)
      }
    }
  }
}

// Any two regions that touch have a border.
pub spec fn Grouping.has_every_border(self, links: [Link], barriers: [Barrier]) -> Bool {
  every a in 0..@places.size {
    every b in 0..@places.size {
      if touch(links, barriers, a, b) { has_border(@borders, @places[a], @places[b]) }
    }
  }
}

// This asks nothing unless the places are two regions, with the lower first.
pub spec fn has_border(borders: [Border], one: Place, other: Place) -> Bool {
  if one is :region(first) and other is :region(second) and first < second {
    any border in borders { border.first == first and border.second == second }
  } else {
    true
  }
}
