// Arranges many items, in shapes that would be slow if each item looked at every lane or every
// other item, and prints how long each took. An argument sets the number of items.

import random
import spanlanes { Item }

fn check(shape: Str, take items: List<Item>, width: Int?) {
  started = Clock.monotonic()
  layout = spanlanes.arrange(items)
  elapsed = Clock.monotonic() - started

  widest = layout.clusters.map(cluster => cluster.width).max() else 0
  if not layout.overflow.is_empty() { panic("items overflowed with no limit") }
  if width is some(expected) and widest != expected { panic("the width is wrong") }

  for index, placement in layout.placements { items[index].old_lane = placement?.lane }
  restarted = Clock.monotonic()
  again = spanlanes.arrange(items)
  elapsed_again = Clock.monotonic() - restarted
  if again.placements != layout.placements { panic("items moved from their old lanes") }

  Console.print("{shape}: {widest} lanes in {elapsed.ms()} ms, and {elapsed_again.ms()} ms again")
}

fn scattered(count: Int, longest: Int) -> List<Item> {
  var rng = random.new(1)
  List.filled_by(count, _ => {
    start = rng.below(10 * count)
    Item { start, end: start + rng.below(longest) }
  })
}

fn main() {
  count = if Env.args() is [arg] { arg.to_int() else panic("not a number") } else { 200_000 }
  check("apart", List.filled_by(count, i => Item { start: i, end: i + 1 }), 1)
  check("a chain", List.filled_by(count, i => Item { start: i, end: i + 2 }), 2)
  check("all at once", List.filled(count, Item { start: 0, end: 1 }), count)
  check("nested", List.filled_by(count, i => Item { start: -i, end: i + 1 }), count)
  check("stairs", List.filled_by(count, i => Item { start: i, end: i + count / 2 }), count / 2)
  check("short and scattered", scattered(count, 60), none)
  check("long and scattered", scattered(count, count), none)
}
