// Long, thin maps, on which borders have far to travel. A pass takes time in proportion to the map,
// so the number of passes mustn't grow with the distance too.
import random
import regions { Item, Link, Options, grid_links, group }

const count = 3000

type Shape = road | ring_road | branching_roads | strip

fn links_of(shape: Shape, edit rng: random.Rng) -> List<Link> {
  match shape {
    :road => grid_links(count, 1)
    :ring_road => grid_links(count, 1) + [(0, count - 1)]
    :branching_roads => List.filled_by(count - 1, item => {
      (if item % 600 == 599 { rng.below(item) } else { item }, item + 1)
    })
    :strip => grid_links(3, count / 3)
  }
}

test "trading is over in 50 passes, however far the borders travel" (seed: Int) {
  var rng = random.new(seed)
  shape = each(Shape.all)
  (phase, turn) = (rng.float() * 6.0, 0.5 + rng.float() * 6.0)
  values = List.filled_by(count, at => (phase + turn * F64(at) / F64(count)).sin())

  // A pass goes in order of the items' numbers, which needn't follow the map.
  var numbers = List.filled_by(count, at => at)
  if rng.chance(0.5) { rng.shuffle(edit numbers) }
  var items = List.filled(count, Item { features: [] })
  for at, value in values { items[numbers[at]].features = [value] }
  links = links_of(shape, edit rng).map(((a, b)) => (numbers[a], numbers[b]))

  options = Options { min_size: count / rng.between(4, 10) }
  expect group(items, links, Options { ..options, max_passes: 50 }).places
    == group(items, links, options).places
}

// The regions keep to one lane each, so their short ends travel while their long sides stay put.
test "trading is over in 5 passes on a strip whose lanes differ" {
  set_time_limit(120s)
  var rng = random.new(each(0..3))
  width = rng.between(2, 4)
  (length, bend) = (30_000 / width, 1.0 + rng.float() / 2.0)
  var numbers = List.filled_by(width * length, cell => cell)
  rng.shuffle(edit numbers)
  var items = List.filled(numbers.size, Item { features: [] })
  for cell, number in numbers {
    items[number].features = [F64(cell % width), (F64(cell / width) / F64(length)).pow(bend)]
  }

  links = grid_links(width, length).map(((a, b)) => (numbers[a], numbers[b]))
  options = each(Options { min_size: 400 }, Options { region_count: 48, max_weight: 900 })
  expect group(items, links, Options { ..options, max_passes: 5 }).places
    == group(items, links, options).places
}
