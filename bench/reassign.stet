// Reassigns items on large maps, and prints how long each request took. Its argument is the number
// of items along each side of a square grid.
import random
import regions { Item, Link, Options, grid_links, group, reassign }
import ./timing { print_time, timed }

// Gives region 0 nothing, then each of a few items that touch it, and then all but the last item.
fn time_requests(name: Str, items: [Item], links: [Link], options: Options) {
  earlier = group(items, links, options)
  across =
    links.filter(((a, b)) => earlier.places[a] == :region(0) and earlier.places[b] != :region(0))
  var requests: List<List<Int>> = [[]]
  for (_, item) in across.first_items(2) { requests.push([item]) }
  requests.push(List.filled_by(items.size - 1, item => item))
  for moved in requests {
    (verdict, elapsed) = timed(() => {
      later = reassign(items, links, options, earlier, moved, 0) catch problem {
        return "{problem}"
      }

      later.borders.size.with_noun("border", "borders")
    })

    print_time("{name}, {moved.size.with_noun("item", "items")}: {verdict}", elapsed)
  }
}

fn main() -> u8 {
  side = Env.args().first()?.to_int() else 0
  if side < 20 {
    Log.line("usage: reassign SIDE, where SIDE is at least 20")
    return 2
  }

  count = side * side
  var rng = random.new(1)
  noise = List.filled_by(count, _ => Item { features: [rng.normal(), rng.normal(), rng.normal()] })
  grid = grid_links(side, side)
  star = List.filled_by(count, item => (0, item))
  time_requests("grid", noise, grid, Options {
    min_size: count / 20,
    max_passes: 0,
    standardize: true,
  })

  time_requests("single cells", noise, grid, Options {})
  time_requests("road", noise, grid_links(count, 1), Options { region_count: 2, max_passes: 0 })
  time_requests("grid and hub", noise, grid + star, Options { min_size: 50, max_passes: 0 })
  0
}
