// Times a call for the benchmarks, and prints a line about it. The scripts in test/ read those
// lines.
import regions { Grouping, Item, Link, Options, group }

// What the call returned, and how long it took.
pub fn timed<T: Owned, E>(call: fn() -> T fails E) -> (T, Duration) fails E {
  start = Clock.monotonic()
  answer = call()
  (answer, Clock.monotonic() - start)
}

// The line shows at once, since the next call may take minutes.
pub fn print_time(outcome: Str, elapsed: Duration) {
  Console.print("{outcome} in {elapsed.ms()} ms")
  _ = Stdout.flush()
}

// A benchmark that has several cases gives each a name, which starts its line.
pub fn time_group(items: [Item], links: [Link], options: Options, name: Str? = none) -> Grouping {
  (grouping, elapsed) = timed(() => group(items, links, options))
  heading = if name is some(text) { "{text.pad_end(28)} " } else { "" }
  print_time(
    "{heading}{grouping.regions.size.with_noun("region", "regions")}, "
      + "{grouping.overweight.size} overweight, variation {grouping.variation().to_fixed(3)}",
    elapsed,
  )
  grouping
}
