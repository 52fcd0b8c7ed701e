// Divides large maps among a team of 20, and prints how long each took. Its arguments are the
// number of items along each side of a square grid, and optionally a word from the names of the
// cases to run.
import random
import regions { Item, Link, Options, grid_links }
import ./timing { time_group }

const team = 20

// Runs a case for each way of asking for territories, unless its name lacks the word that was
// given.
fn run_with_each_limit(map: Str, items: [Item], links: [Link]) {
  (min_weight, max_weight) = (items.size / team * 8 / 10, items.size / team * 12 / 10)
  for (limits, options) in [
    ("count", Options { region_count: team }),
    ("count, min", Options { region_count: team, min_weight }),
    ("count, max", Options { region_count: team, max_weight }),
    ("count, min, max", Options { region_count: team, min_weight, max_weight }),
    ("min, max", Options { min_weight, max_weight }),
  ] {
    name = "{map}, {limits}"
    if Env.args().get(1) is some(word) and not name.bytes.contains(word) { continue }
    _ = time_group(items, links, options, name)
  }
}

fn main() -> u8 {
  side = Env.args().first()?.to_int() else 0
  if side < 20 {
    Log.line("usage: team SIDE [WORD], where SIDE is at least 20")
    return 2
  }

  count = side * side
  var rng = random.new(1)
  noise = List.filled_by(count, _ => Item { features: [rng.float()] })
  colors = List.filled_by(count, _ => Item { features: [rng.normal(), rng.normal(), rng.normal()] })
  specks = List.filled_by(count, _ => Item { features: [if rng.chance(0.1) { 1.0 } else { 0.0 }] })
  checks = List.filled_by(count, cell => Item { features: [F64((cell % side + cell / side) % 2)] })

  grid = grid_links(side, side)
  run_with_each_limit("flat grid", List.filled(count, Item { features: [0.1] }), grid)
  run_with_each_limit("noisy grid", noise, grid)
  run_with_each_limit("color grid", colors, grid)
  run_with_each_limit("specked grid", specks, grid)
  run_with_each_limit("checked grid", checks, grid)
  run_with_each_limit("chain", noise, grid_links(count, 1))
  run_with_each_limit(
    "tree",
    noise,
    List.filled_by(count - 1, item => (rng.below(item + 1), item + 1)),
  )
  run_with_each_limit("star", noise, List.filled_by(count, item => (0, item)))
  0
}
