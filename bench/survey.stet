// Divides a survey of rare species among a team of 20, and prints how long that took. Its arguments
// are the number of cells along each side of a square grid, and `count`, `max` or the seed of a
// random survey.
import random { Rng }
import regions { Item, Link, Options, grid_links, group }

// Each of a cell's features is 1 with a chance of one in `rarity`, and otherwise 0.
fn survey(count: Size, features: Size, rarity: Int, edit rng: Rng) -> List<Item> {
  List.filled_by(count, _ => Item {
    features: List.filled_by(features, _ => if rng.below(rarity) == 0 { 1.0 } else { 0.0 }),
  })
}

// In all of these, one region soon touches thousands of others that are about equally like it.
fn random_survey(side: Size, edit rng: Rng) -> (List<Item>, List<Link>) {
  features = rng.between(2, 30)
  var items = survey(side * side, features, features * rng.between(2, 6), edit rng)
  (most_seen, error) = (rng.between(1, 3), if rng.chance(0.3) { 1e-6 } else { 0.0 })
  for edit item in items {
    for edit value in item.features {
      value *= F64(rng.between(1, most_seen)) + error * rng.normal()
    }
  }

  has_hub = rng.chance(0.3)
  (
    items,
    if has_hub { List.filled_by(items.size, item => (0, item)) } else { grid_links(side, side) },
  )
}

fn main() -> u8 {
  args = Env.args()
  side = args.first()?.to_int() else 0
  if side < 20 or args.size != 2 {
    Log.line("usage: survey SIDE count|max|SEED, where SIDE is at least 20")
    return 2
  }

  count = side * side
  seed = args[1].to_int()
  var rng = random.new(seed else 1)
  var options = Options { region_count: 20, standardize: seed is not none and rng.chance(0.5) }
  if args[1] == "max" { options.max_weight = count * 6 / 100 }
  (items, links) = if seed is none {
    (survey(count, 20, 50, edit rng), grid_links(side, side))
  } else {
    random_survey(side, edit rng)
  }

  start = Clock.monotonic()
  grouping = group(items, links, options)
  elapsed = Clock.monotonic() - start
  Console.print(
    "{grouping.regions.size} regions, {grouping.overweight.size} overweight, "
      + "variation {grouping.variation().to_fixed(0)}, in {elapsed.ms()} ms"
  )
  0
}
