// Draws many small inputs, and puts each one through the checks.

import random
import spanlanes { Item }
import ./checks { check_adding, check_layout }
import ./model { Case }

// The numbers are small, so that items often overlap, touch and tie.
type Start = Int where -6 <= it <= 18
type Length = Int where 0 <= it <= 7
type Gap = Int where 0 <= it <= 3
type Limit = Int where 0 <= it <= 5
type OldLane = Int where -1 <= it <= 4
type Drawn { start: Start, length: Length, old_lane: OldLane? }
type Priority = Int where -1 <= it <= 2

fn Case.new(drawn: [Drawn], gap: Int, limit: Limit?) -> Case {
  items = drawn.map(d => Item {
    start: d.start,
    end: d.start + d.length,
    old_lane: d.old_lane.map(lane => Int(lane)),
  })

  Case { items, gap, limit: limit.map(lanes => Int(lanes)) }
}

fn Case.of_ranked(drawn: [(Drawn, Priority)], gap: Int, limit: Limit?) -> Case {
  Case(drawn.map(pair => pair.0), gap, limit).with_priorities(index => drawn[index].1)
}

test "every layout follows the rules" (drawn: List<Drawn>, gap: Gap, limit: Limit?) {
  check_layout(Case(drawn, gap, limit))
}

test "every layout of four items in a short day follows the rules" {
  spans = [(0, 0), (0, 1), (0, 3), (1, 2), (1, 3), (2, 3)]
  limit: Int? = each(none, 2)
  var choices = List<Item>()
  for (start, end) in spans {
    choices.extend([
      Item { start, end },
      Item { start, end, old_lane: 0 },
      Item { start, end, old_lane: 1 },
    ])
  }

  // Each choice of items is tried in just one order.
  for a in 0..choices.size {
    for b in a..choices.size {
      for c in b..choices.size {
        for d in c..choices.size {
          check_layout(Case {
            items: [choices[c], choices[a], choices[d], choices[b]],
            gap: 0,
            limit,
          })
        }
      }
    }
  }
}

test "a new item moves only later ones in its cluster, and none if a lane is free all along it" (
  drawn: List<Drawn>,
  extra: Drawn,
  gap: Gap,
  limit: Limit?,
) {
  check_adding(Case(drawn, gap, limit), extra.start, extra.start + extra.length)
}

test "with priorities, a layout follows the rules, and a new item disturbs no more than it may" (
  drawn: List<(Drawn, Priority)>,
  extra: Drawn,
  priority: Priority,
  gap: Gap,
  limit: Limit?,
) {
  set_time_limit(120s)
  day = Case.of_ranked(drawn, gap, limit)
  check_layout(day)
  check_adding(day, extra.start, extra.start + extra.length, priority)
}

// Generated lists are mostly short, and seldom have several items that start together and want the
// same lanes.
fn check_crowded_day(edit rng: random.Rng) {
  items = List.filled_by(4 + rng.below(12), _ => {
    start = rng.below(7)
    old_lane = if rng.below(3) == 0 { none } else { some(rng.below(7) - 1) }
    Item { start, end: start + rng.below(4), old_lane }
  })

  limit = if rng.below(3) == 0 { none } else { some(1 + rng.below(6)) }
  day = Case { items, gap: rng.below(2), limit }
  check_layout(day)
  start = rng.below(8) - 1
  check_adding(day, start, start + rng.below(5))

  // The new item may bring a cluster its first other priority, or join one that has several.
  check_adding(day, start, start + rng.below(5), rng.below(3) - 1)
  levels = 2 + rng.below(4)
  ranked = day.with_priorities(_ => rng.below(levels))
  check_layout(ranked)
  check_adding(ranked, start, start + rng.below(5), rng.below(levels + 2) - 1)
}

test "crowded days follow the rules, and stay put as items are added" {
  var rng = random.new(each(0..20))
  for _ in 0..25 { check_crowded_day(edit rng) }
}

// Those days are the same in every run. With this seed, `stet test --for` keeps drawing new ones.
test "a crowded day from any seed does too" (seed: u64) {
  var rng = random.new(seed)
  check_crowded_day(edit rng)
}
