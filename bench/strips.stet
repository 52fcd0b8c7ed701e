// Groups a smooth, narrow map of a million items, and prints how long that took. Its argument is
// the name of the map.
import random
import regions { Item, Options, grid_links }
import ./timing { time_group }

const count = 1_000_000

// Plots on both sides of a road, where each cell is listed at the position of its id.
fn time_plots(ids: [Int]) {
  var items = List.filled(count, Item { features: [] })
  for cell, id in ids {
    items[id].features = [F64(cell % 2) / 2.0 + F64(cell / 2) / F64(count / 2)]
  }

  links = grid_links(2, count / 2).map(((a, b)) => (ids[a], ids[b]))
  _ = time_group(items, links, Options { min_size: 2500 })
}

fn time_lane() {
  items = List.filled_by(count / 3 * 3, cell => Item { features: [F64(cell % 3), F64(cell / 3)] })
  options = Options { standardize: true, region_count: 200, max_weight: 5998 }
  _ = time_group(items, grid_links(3, count / 3), options)
}

fn main() -> u8 {
  var rng = random.new(1), ids = List.filled_by(count, cell => 387_419 * cell % count)
  match Env.args() {
    ["by-id"] => time_plots(ids)
    ["shuffled"] => {
      rng.shuffle(edit ids)
      time_plots(ids)
    }
    ["lane"] => time_lane()
    else => {
      Log.line("usage: strips by-id|shuffled|lane")
      return 2
    }
  }

  0
}
