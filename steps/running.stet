// Runs the steps in order.
//
// A program that imports this package has to prove each `proved require` of a `pub` function again,
// along with all that it rests on, before it can be released. So a function that has one is
// `internal`, and this is how regions.stet reaches them.
import ../regions { Grouping, Item, Link, Options, Problem }
import ./checking { check_input }
import ./helpers/points { Points }
import ./lemmas/wholeness
import ./merging { merge }
import ./reporting { report }
import ./retrying { shape_and_trade }
import ./touching { find_neighbors }

pub fn run_steps(items: [Item], links: [Link], options: Options) -> Grouping fails Problem {
  check_input(items, links, options)
  neighbors = find_neighbors(items.size, links, options.barriers)
  points = Points.of(items, options.standardize)
  merged = merge(items, points, neighbors, options)
  traded = shape_and_trade(items, points, neighbors, merged, options)
  grouping = report(items, points, neighbors, traded, options)
  proof wholeness.whole_is_connected(grouping, traded.labels, neighbors, links, options.barriers)
  grouping
}
