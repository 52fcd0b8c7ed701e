// Groups large maps of several shapes, and prints how long each took. Its argument is the number
// of items along each side of a square grid.
import random
import regions { Barrier, Item, Link, Options, grid_links }
import ./timing { time_group }

fn run_case(name: Str, items: [Item], links: [Link], options: Options) {
  grouping = time_group(items, links, options, name)
  if grouping.regions.sum(region => region.members.size) != items.size {
    panic("every item of these maps can be in a region")
  }
}

fn main() -> u8 {
  side = Env.args().first()?.to_int() else 0
  if side < 20 {
    Log.line("usage: bench SIDE, where SIDE is at least 20")
    return 2
  }

  count = side * side
  var rng = random.new(1)
  noise = List.filled_by(count, _ => Item { features: [rng.normal(), rng.normal(), rng.normal()] })
  flat = List.filled(count, Item { features: [0.1, 0.1, 0.1] })
  slope = List.filled_by(count, cell => {
    Item { features: [F64(cell % side) / F64(side), F64(cell / side) / F64(side)] }
  })

  hills = List.filled_by(count, cell => {
    (x, y) = (F64(cell % side) / F64(side), F64(cell / side) / F64(side))
    Item { features: [(x * 9.0).sin() * (y * 7.0).cos() + rng.normal() * 0.1, x, y] }
  })

  // One feature that changes ever faster from the first item to the last.
  curve =
    List.filled_by(count, item => Item { features: [(F64(item) / F64(count)).powi(2) * 100.0] })

  grid = grid_links(side, side)
  for min_size in [50, count / 20] {
    run_case("noise, at least {min_size}", noise, grid, Options { min_size })
    run_case("flat, at least {min_size}", flat, grid, Options { min_size })
    run_case("slope, at least {min_size}", slope, grid, Options { min_size })
    run_case("hills, at least {min_size}", hills, grid, Options { min_size })
  }

  options = Options { min_size: count / 20 }
  chain = grid_links(count, 1)
  star = List.filled_by(count, item => (0, item))
  run_case("slope, 10 passes", slope, grid, Options { ..options, max_passes: 10 })
  run_case("chain", noise, chain, options)
  run_case("smooth chain", curve, chain, options)
  run_case("smooth strip", curve[..count / 10 * 10], grid_links(10, count / 10), options)
  run_case("ladder", noise, grid_links(2, count / 2) + [(0, count - 1)], options)
  run_case("star", noise, star, options)
  run_case("wheel", noise, chain + star, options)
  run_case("grid and hub", noise, grid + star, options)

  cells = List.filled_by(count, cell => cell)
  barriers = [Barrier { one_side: cells[..count / 2], other_side: cells[count / 2..] }]
  run_case("barrier across the map", hills, grid, Options { min_size: 50, barriers })
  0
}
