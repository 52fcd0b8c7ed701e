// Runs the steps in order.
//
// A program that imports this package has to prove each `proved require` of a `pub` function again,
// along with all that it rests on, before it can be released. So a function that has one is
// `internal`, and this is how regions.stet reaches them.
import ../regions { Grouping, Item, Link, Options, Problem }
import ./checking { check_input }
import ./helpers/terrain { Terrain }
import ./lemmas/wholeness
import ./merging { merge }
import ./reporting { report }
import ./retrying { shape_and_trade }

pub fn run_steps(items: [Item], links: [Link], options: Options) -> Grouping fails Problem {
  check_input(items, links, options)
  terrain = Terrain.of(items, links, options)
  merged = merge(terrain)
  traded = shape_and_trade(merged, terrain)
  grouping = report(traded, terrain)
  proof wholeness.whole_is_connected(
    grouping, traded.labels, terrain.neighbors, links, options.barriers,
  )
  grouping
}
