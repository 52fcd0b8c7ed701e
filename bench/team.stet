// Divides large maps among a team of 20, and prints how long each took. Its arguments are the
// number of items along each side of a square grid, and optionally a word from the names of the
// cases to run.
import random
import regions { Item, Link, Options, grid_links, group }

const team = 20

fn time_case(name: Str, items: [Item], links: [Link], options: Options) {
  if Env.args().get(1) is some(word) and not name.bytes.contains(word) { return }
  start = Clock.monotonic()
  grouping = group(items, links, options)
  elapsed = Clock.monotonic() - start
  Console.print(
    "{name.pad_end(28)} {grouping.regions.size.with_noun("region", "regions")}, "
      + "{grouping.overweight.size} overweight, "
      + "variation {grouping.variation().to_fixed(0)}, in {elapsed.ms()} ms"
  )
  _ = Stdout.flush()
}

fn time_map(name: Str, items: [Item], links: [Link]) {
  (min_weight, max_weight) = (items.size / team * 8 / 10, items.size / team * 12 / 10)
  counted = Options { region_count: team }
  time_case("{name}, count", items, links, counted)
  time_case("{name}, count, min", items, links, Options { ..counted, min_weight })
  time_case("{name}, count, max", items, links, Options { ..counted, max_weight })
  time_case("{name}, count, min, max", items, links, Options { ..counted, min_weight, max_weight })
  time_case("{name}, min, max", items, links, Options { min_weight, max_weight })
}

fn main() -> u8 {
  side = Env.args().first()?.to_int() else 0
  if side < 20 {
    Log.line("usage: team SIDE [WORD], where SIDE is at least 20")
    return 2
  }

  count = side * side
  var rng = random.new(1)
  noise = List.filled_by(count, _ => Item { features: [rng.float()] })
  colors = List.filled_by(count, _ => Item { features: [rng.normal(), rng.normal(), rng.normal()] })
  specks = List.filled_by(count, _ => Item { features: [if rng.chance(0.1) { 1.0 } else { 0.0 }] })
  checks = List.filled_by(count, cell => Item { features: [F64((cell % side + cell / side) % 2)] })

  grid = grid_links(side, side)
  time_map("flat grid", List.filled(count, Item { features: [0.1] }), grid)
  time_map("noisy grid", noise, grid)
  time_map("color grid", colors, grid)
  time_map("specked grid", specks, grid)
  time_map("checked grid", checks, grid)
  time_map("chain", noise, grid_links(count, 1))
  time_map("tree", noise, List.filled_by(count - 1, item => (rng.below(item + 1), item + 1)))
  time_map("star", noise, List.filled_by(count, item => (0, item)))
  0
}
