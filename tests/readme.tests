// The README's two examples, and its two recipes for priorities.

import random
import spanlanes { Item, OverflowGroup, arrange }
import ./helpers { lanes, rooms, rooms_below, span }

test "the first layout is what the README shows" {
  layout = arrange([span(0, 120), span(0, 30), span(15, 45), span(60, 90), span(180, 240)])
  expect lanes(layout) == [0, 1, 2, 1, 0] and rooms(layout) == [0, 0, 0, 1, 0]
  expect layout.placements.map(placement => placement?.width) == [3, 3, 3, 3, 1]
}

test "the example with a limit gives what the README shows" {
  items = [
    Item { start: 0, end: 480, priority: -1 },
    Item { start: 0, end: 30, old_lane: 1 },
    Item { start: 15, end: 45 },
    Item { start: 60, end: 90 },
    Item { start: 20, end: 40, priority: -1 },
    Item { start: 120, end: 150, old_lane: 1 },
  ]

  layout = arrange(items, gap: 5, max_lanes: 2)
  expect lanes(layout) == [none, 1, 0, 0, none, 1]
  expect rooms(layout) == [none, 0, 0, 1, none, 0]
  expect rooms_below(layout) == [none, 0, 0, 0, none, 1]
  expect layout.overflow_groups == [OverflowGroup { start: 0, end: 480, cluster: 0, items: [0, 4] }]
}

fn random_items(edit rng: random.Rng, count: Int) -> List<Item> {
  List.filled_by(count, _ => {
    start = rng.below(10)
    old_lane = if rng.below(2) == 0 { none } else { some(rng.below(3)) }
    Item { start, end: start + rng.below(6), old_lane }
  })
}

test "ranking what was shown above the rest keeps it on screen" (seed: u64) {
  var rng = random.new(seed), items = random_items(edit rng, 12)
  (gap, limit) = (rng.below(3), 1 + rng.below(3))
  for index, placement in arrange(items, gap, limit).placements {
    items[index].old_lane = placement?.lane
    items[index].priority = if placement is none { 0 } else { 1 }
  }

  items.retain(_ => rng.below(4) > 0)
  items.append(random_items(edit rng, 4))
  expect arrange(items, gap, limit).overflow.all(index => items[index].priority == 0)
}

// Tries every choice of items, and returns the size of the largest that fits in the limit.
fn most_that_fit(items: [Item], gap: Int, limit: Int) -> Int {
  var most = 0
  for bits in 0..1 << items.size {
    var chosen = List<Item>()
    for index, item in items {
      if (bits >> index) & 1 == 1 { chosen.push(item) }
    }

    fits = chosen.all(item => {
      chosen.count(other => {
        other.start == item.start or other.start < item.start < other.end + gap
      }) <= limit
    })

    if fits { most = max(most, chosen.size) }
  }

  most
}

test "ranking earlier ends higher hides as few as possible" (seed: u64) {
  var rng = random.new(seed)
  items = random_items(edit rng, 8).map(item => Item { ..item, priority: -item.end })
  (gap, limit) = (rng.below(3), 1 + rng.below(3))
  expect arrange(items, gap, limit).overflow.size == items.size - most_that_fit(items, gap, limit)
}
