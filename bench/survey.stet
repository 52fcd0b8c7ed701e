// Divides a survey of rare species among a team of 20, and prints how long that took. Its arguments
// are the number of cells along each side of a square grid, and a mode. `count` asks only for
// the count, `max` adds a maximum, and `random SEED` draws another kind of survey from the seed.
import random { Rng }
import regions { Item, Link, Options, grid_links }
import ./timing { time_group }

const team = 20

// Each of a cell's features is 1 with a chance of one in `rarity`, and otherwise 0.
fn survey(count: Size, features: Size, rarity: Int, edit rng: Rng) -> List<Item> {
  List.filled_by(count, _ => Item {
    features: List.filled_by(features, _ => if rng.below(rarity) == 0 { 1.0 } else { 0.0 }),
  })
}

// In all of these, one region soon touches thousands of others that are about equally like it.
fn random_survey(side: Size, edit rng: Rng) -> (List<Item>, List<Link>) {
  features = rng.between(2, 30)
  var items = survey(side * side, features, features * rng.between(2, 6), edit rng)
  (most_seen, error) = (rng.between(1, 3), if rng.chance(0.3) { 1e-6 } else { 0.0 })
  for edit item in items {
    for edit value in item.features {
      value *= F64(rng.between(1, most_seen)) + error * rng.normal()
    }
  }

  has_hub = rng.chance(0.3)
  (
    items,
    if has_hub { List.filled_by(items.size, item => (0, item)) } else { grid_links(side, side) },
  )
}

fn time_usual_survey(side: Size, max_weight: Int?) {
  var rng = random.new(1)
  items = survey(side * side, 20, 50, edit rng)
  _ = time_group(items, grid_links(side, side), Options { region_count: team, max_weight })
}

fn time_random_survey(side: Size, seed: Int) {
  var rng = random.new(seed)
  options = Options { region_count: team, standardize: rng.chance(0.5) }
  (items, links) = random_survey(side, edit rng)
  _ = time_group(items, links, options)
}

fn main() -> u8 {
  args = Env.args()
  side = args.first()?.to_int() else 0
  if side < 20 { return refuse_arguments() }
  match args[1..] {
    ["count"] => time_usual_survey(side, max_weight: none)
    ["max"] => time_usual_survey(side, max_weight: side * side * 6 / 100)
    ["random", seed] => time_random_survey(side, seed.to_int() else return refuse_arguments())
    else => return refuse_arguments()
  }

  0
}

fn refuse_arguments() -> u8 {
  Log.line("usage: survey SIDE (count | max | random SEED), where SIDE is at least 20")
  2
}
