// Arranges many items, in shapes that would be slow if each item looked at every lane or every
// other item. It checks the answers and how the time grows, and prints how long each took. An
// argument sets the number of items, which has to be a multiple of 256.

import random
import spanlanes { Item, Layout }
import ../tests/helpers { passed_back, span, was_in }

// One large list is timed against the same number of items in this many small ones. In O(n²) time
// it would be 64 times as slow. In O(n log n) it's 1.5 times, or a few more with cache misses.
const pieces = 64
const max_slowdown = 12

type Shape =
  | apart
  | chain
  | all_at_once
  | nested
  | stairs
  | short_and_scattered
  | long_and_scattered
  | linked_by_gap
  | wide_then_apart
  | all_at_once_over_limit
  | stairs_over_limit
  | nested_from_one_lane
  | all_at_once_from_one_lane
  | every_lane_wanted
  | scattered_with_everything
  | ranked_in_three_lanes
  | ranked_in_many_lanes
  | ranked_from_the_inside
  | ranked_in_small_clusters
  | ranked_in_many_groups
  | far_above_free_lanes
  | far_above_widened_items

// What to arrange, and what should come of it, where that's known.
type Case {
  items: List<Item>,
  gap: Int = 0,
  max_lanes: Int? = none,
  width: Int? = none,
  overflow: Int? = 0,
  groups: Int? = none,
  room_below: Int? = none,  // The total over all of the items.
}

fn Shape.case(self, count: Int) -> Case {
  (half, quarter) = (count / 2, count / 4)
  match self {
    :apart => Case { items: List.filled_by(count, i => span(i, i + 1)), width: 1 }
    :chain => Case { items: List.filled_by(count, i => span(i, i + 2)), width: 2 }
    :all_at_once => Case { items: List.filled(count, span(0, 1)), width: count }
    :nested => Case { items: List.filled_by(count, i => span(-i, i + 1)), width: count }
    :stairs => Case { items: List.filled_by(count, i => span(i, i + half)), width: half }
    :short_and_scattered => Case { items: scattered(count, 60) }
    :long_and_scattered => Case { items: scattered(count, count) }
    :linked_by_gap => Case { items: List.filled_by(count, i => span(i, i)), gap: half, width: half }
    :wide_then_apart => Case {
      items: List.filled(half, span(-1, 0)) + List.filled_by(half, i => was_in(i, i, i + 1)),
      width: half,
    }
    :all_at_once_over_limit => Case {
      items: List.filled(count, span(0, 1)),
      max_lanes: quarter,
      width: quarter,
      overflow: count - quarter,
    }
    :stairs_over_limit => Case {
      items: List.filled_by(count, i => span(i, i + half)),
      max_lanes: quarter,
      width: quarter,
      overflow: half,
    }
    :nested_from_one_lane => Case {
      items: List.filled_by(count, i => was_in(0, -i, i + 1)),
      width: count,
    }
    :all_at_once_from_one_lane => Case {
      items: List.filled(count, was_in(half, 0, 1)),
      width: count,
    }
    // The long items are new, and a short one comes back to each lane that they could take.
    :every_lane_wanted => Case {
      items: List.filled_by(half, i => span(i, count))
        + List.filled_by(half, i => was_in(i, half + i, half + i + 1)),
      max_lanes: half,
      width: half,
      overflow: half,
    }
    :scattered_with_everything => Case {
      items: with_clashing_lanes(scattered(count, count), count / 16),
      gap: count / 2,
      max_lanes: count / 16,
      width: count / 16,
      overflow: none,
    }
    :ranked_in_three_lanes => Case {
      items: with_shuffled_priorities(List.filled_by(count, i => span(i, i + 50))),
      max_lanes: 3,
      width: 3,
      overflow: none,
    }
    :ranked_in_many_lanes => Case {
      items: with_shuffled_priorities(scattered(count, 10 * count)),
      max_lanes: count / 10,
      width: count / 10,
      overflow: none,
    }
    :ranked_from_the_inside => Case {
      items: List.filled_by(count, i => Item { start: -i, end: i + 1, priority: -i }),
      max_lanes: half,
      width: half,
      overflow: half,
      groups: 1,
    }
    :ranked_in_small_clusters => Case {
      items: with_shuffled_priorities(List.filled_by(count, i => span(i / 4, i / 4 + 1))),
      max_lanes: 3,
      width: 3,
      overflow: quarter,
      groups: quarter,
    }
    :ranked_in_many_groups => Case {
      items: List.filled_by(count - 1, i => span(i, i + 1))
        + [Item { start: 1, end: count, priority: 1 }],
      max_lanes: 1,
      width: 1,
      overflow: count - 2,
      groups: count - 2,
    }
    // A long item in the top lane holds the cluster together, after a crowd has made it wide.
    :far_above_free_lanes => Case {
      items: crowd_under_long_item(half, count)
        + List.filled_by(half, i => was_in(half - 2, i, i + 1)),
      width: half,
      room_below: half * (half - 2),
    }
    // In every other pair, the lower item overlaps the higher one, and widens right up to it.
    :far_above_widened_items => Case {
      items: crowd_under_long_item(half, count)
        + List.filled_by(quarter, i => was_in(half - 2, 2 * i, 2 * i + 1))
        + List.filled_by(quarter, i => was_in(0, 2 * i + i % 2, 2 * i + i % 2 + 1)),
      width: half,
      room_below: quarter / 2 * (half - 2),
    }
  }
}

fn crowd_under_long_item(lanes: Int, end: Int) -> List<Item> {
  List.filled(lanes - 1, span(-1, 0)) + [was_in(lanes - 1, -1, end)]
}

fn scattered(count: Int, longest: Int) -> List<Item> {
  var rng = random.new(1)
  List.filled_by(count, _ => {
    start = rng.below(10 * count)
    span(start, start + rng.below(longest))
  })
}

fn with_clashing_lanes(items: [Item], lanes: Int) -> List<Item> {
  var rng = random.new(2)
  items.map(item => was_in(rng.below(lanes), item.start, item.end))
}

// Gives each item a different priority.
fn with_shuffled_priorities(items: [Item]) -> List<Item> {
  var rng = random.new(3), priorities = List.filled_by(items.size, index => index)
  rng.shuffle(edit priorities)
  List.filled_by(items.size, index => Item { ..items[index], priority: priorities[index] })
}

fn Case.check(self, layout: Layout) {
  widest = layout.clusters.map(cluster => cluster.width).max() else 0
  if @width is some(expected) and widest != expected { panic("the width is wrong") }
  if @overflow is some(expected) and layout.overflow.size != expected {
    panic("the wrong number of items overflowed")
  }

  room_below = layout.placements.sum(placement => Int(placement?.room_below else 0))
  if @room_below is some(expected) and room_below != expected { panic("the room below is wrong") }

  groups = layout.overflow_groups
  if @groups is some(expected) and groups.size != expected { panic("the groups are wrong") }
  if groups.flat_map(group => group.items).sorted() != layout.overflow {
    panic("the groups don't hold just the overflow")
  }

  var clear_from = List.filled(widest, Int.min_value())
  for index in layout.clusters.flat_map(cluster => cluster.items) {
    placed = layout.placements[index] else continue
    Item { start, end, .. } = @items[index]
    if start < clear_from[placed.lane] { panic("two items in a lane overlap") }
    clear_from[placed.lane] = max(end + @gap, start + 1)
  }
}

// Arranges the items, and again with their lanes passed back in. Returns how long the two took.
fn Case.time(self) -> Duration {
  started = Clock.monotonic()
  layout = spanlanes.arrange(@items, @gap, @max_lanes)
  again = spanlanes.arrange(passed_back(@items, layout), @gap, @max_lanes)
  elapsed = Clock.monotonic() - started

  @check(layout)
  if again.placements != layout.placements { panic("items moved from their old lanes") }
  elapsed
}

fn Shape.check_growth(self, count: Int) {
  (large, small) = (@case(count), @case(count / pieces))

  // A busy machine can spoil one timing, but slow code spoils them all.
  for _ in 0..3 {
    var in_pieces = 0s
    for _ in 0..pieces { in_pieces += small.time() }
    whole = large.time()
    Console.print("{@name}: twice in {whole.ms()} ms, and in pieces in {in_pieces.ms()} ms")
    if whole <= in_pieces * max_slowdown { return }
  }

  panic("the time grows too fast with the number of items")
}

fn main() {
  count = if Env.args() is [arg] { arg.to_int() else panic("not a number") } else { 204_800 }
  if count <= 0 or count % (4 * pieces) != 0 { panic("not a multiple of 256") }
  for shape in Shape.all { shape.check_growth(count) }
}
