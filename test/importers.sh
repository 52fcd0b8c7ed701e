#!/bin/sh
# A proof that passes here can still fail in a program that imports the package, where the prover
# takes less for granted. So a program that relies on no claim mustn't have to prove any, and one
# that relies on them all has to be able to.
set -e
package=$PWD
app=$(mktemp -d)
trap 'rm -rf "$app"' EXIT

cd "$app"
mkdir src
grep '^stet ' "$package/package.stet" > package.stet
stet add "$package" local/regions

# Writes a program that calls group, from a function with the given claims.
write_program() {
  cat > src/main.stet <<END
import local/regions { Grouping, Item, Link, Options }

fn territories(items: [Item], links: [Link], options: Options) -> Grouping {
$1

  regions.group(items, links, options)
}

fn main() { Console.print("{territories([], [], Options {}).regions.size}") }
END
}

write_program ""
stet release
grep 'not proved here, because they all belong to packages' out/main.report

write_program "  claim fails == not regions.is_valid_input(items, links, options)
  claim if succeeds { result.lists_each_item_once() and result.has_no_empty_group() }
  claim if succeeds { result.follows_minimums(items, options) }
  claim if succeeds { result.is_within_count(links, options) and result.lists_overweight(options) }
  claim if succeeds { result.is_connected(links, options.barriers) }
  claim if succeeds { result.has_isolated_islands(links, options.barriers) }
  claim if succeeds { result.has_real_borders(links, options.barriers) }
  claim if succeeds { result.has_every_border(links, options.barriers) }"
stet release

# The same goes for the claims of reassign.
cat > src/main.stet <<END
import local/regions { Grouping, Item, Link, Options }

fn give(items: [Item], links: [Link], options: Options, earlier: Grouping, item: Int) -> Grouping {
  spec is_valid =
    regions.is_valid_input(items, links, options) and earlier.is_valid_request(items.size, [item], 0)
  claim if succeeds { is_valid }
  claim if fails and is_valid {
    every answer: Grouping {
      not (answer.is_after_moving(earlier, [item], 0) and answer.keeps_rules(items, links, options))
    }
  }

  claim if succeeds { result.is_after_moving(earlier, [item], 0) }
  claim if succeeds { result.keeps_rules(items, links, options) }
  claim if succeeds { result.has_real_borders(links, options.barriers) }
  claim if succeeds { result.has_every_border(links, options.barriers) }
  claim if succeeds { result.lists_overweight(options) }

  regions.reassign(items, links, options, earlier, [item], 0)
}

fn main() {
  items = [Item { features: [] }]
  earlier = regions.group(items, [], Options {})
  Console.print("{give(items, [], Options {}, earlier, 0).regions.size}")
}
END
stet release
