// Divides a survey of rare species among a team of 20, and prints how long that took. Its arguments
// are the number of cells along each side of a square grid, and `count` or `max`.
import random { Rng }
import regions { Item, Options, grid_links, group }

// Each of a cell's features is 1 with a chance of one in `rarity`, and otherwise 0.
fn survey(count: Size, features: Size, rarity: Int, edit rng: Rng) -> List<Item> {
  List.filled_by(count, _ => Item {
    features: List.filled_by(features, _ => if rng.below(rarity) == 0 { 1.0 } else { 0.0 }),
  })
}

fn main() -> u8 {
  args = Env.args()
  side = args.first()?.to_int() else 0
  if side < 20 or args.size != 2 {
    Log.line("usage: survey SIDE count|max, where SIDE is at least 20")
    return 2
  }

  count = side * side
  var rng = random.new(1), options = Options { region_count: 20 }
  if args[1] == "max" { options.max_weight = count * 6 / 100 }
  (items, links) = (survey(count, 20, 50, edit rng), grid_links(side, side))

  start = Clock.monotonic()
  grouping = group(items, links, options)
  elapsed = Clock.monotonic() - start
  Console.print(
    "{grouping.regions.size} regions, {grouping.overweight.size} overweight, "
      + "variation {grouping.variation().to_fixed(0)}, in {elapsed.ms()} ms"
  )
  0
}
