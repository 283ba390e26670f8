// Layouts that were worked out by hand.

import spanlanes { Cluster, OverflowGroup, Problem, arrange }
import ./helpers { lanes, rooms, span, was_in }

test "no items make no clusters" { expect arrange([]).clusters.is_empty() }

test "a chain of overlaps is one cluster, which only needs lanes for its busiest moment" {
  layout = arrange([span(20, 30), span(8, 15), span(0, 5), span(4, 9)])
  expect layout.cluster_of == [1, 0, 0, 0]
  expect layout.clusters == [
    Cluster { start: 0, end: 15, width: 2, lanes_needed: 2, items: [2, 3, 1] },
    Cluster { start: 20, end: 30, width: 1, lanes_needed: 1, items: [0] },
  ]
}

test "items overlap when they're closer than the gap" {
  expect arrange([span(0, 5), span(5, 9)]).cluster_of == [0, 1]
  expect arrange([span(0, 5), span(7, 9)], gap: 2).cluster_of == [0, 1]
  expect arrange([span(0, 5), span(7, 9)], gap: 3).cluster_of == [0, 0]
}

test "an item of no length takes up the unit at its start" {
  expect arrange([span(5, 5), span(5, 5)]).cluster_of == [0, 0]
  expect arrange([span(5, 5), span(5, 9)]).cluster_of == [0, 0]
  expect arrange([span(5, 5), span(0, 5)]).cluster_of == [1, 0]
  expect arrange([span(5, 5), span(6, 6)], gap: 1).cluster_of == [0, 1]
}

test "times and gaps may be as large as an Int" {
  (low, high) = (Int.min_value(), Int.max_value())
  items = [span(low, low), span(high, high), span(high, high)]
  expect arrange(items, gap: high).cluster_of == [0, 1, 1]
  expect arrange([span(low, high), span(high, high)], gap: high).cluster_of == [0, 0]
}

test "an item takes the lowest free lane" {
  expect lanes(arrange([span(0, 4), span(1, 9), span(2, 4), span(4, 6)])) == [0, 1, 2, 0]
}

test "of items that start together, the longer go first, and then those given first" {
  expect lanes(arrange([span(0, 3), span(0, 9), span(0, 3)])) == [1, 0, 2]
}

test "who goes first depends on the limit, and not on how many other items there are" {
  pair = [span(0, 9), was_in(2, 0, 5)]
  expect lanes(arrange(pair + [span(20, 30)])) == [1, 0, 0]
  expect lanes(arrange(pair)) == [1, 0]
  expect lanes(arrange(pair, max_lanes: 3)) == [1, 0]
  expect lanes(arrange(pair, max_lanes: 2)) == [0, 1]
  expect lanes(arrange([span(0, 9), was_in(Int.max_value(), 0, 5)])) == [1, 0]
  expect lanes(arrange([span(0, 9), was_in(-1, 0, 5)])) == [0, 1]
}

test "an item that finds every lane taken overflows, and blocks nothing" {
  layout = arrange([span(2, 20), span(0, 5), span(1, 5), span(6, 9), span(6, 9)], max_lanes: 2)
  expect lanes(layout) == [none, 0, 1, 0, 1]
  expect layout.overflow == [0]
  expect layout.clusters.map(cluster => (cluster.width, cluster.lanes_needed)) == [(2, 3)]
}

test "overflow is grouped by its own overlaps, and shown items don't link it" {
  layout = arrange([span(0, 99), span(40, 50), span(10, 30), span(15, 20), span(25, 38)], 0, 1)
  expect layout.overflow_groups == [
    OverflowGroup { start: 10, end: 38, cluster: 0, items: [2, 3, 4] },
    OverflowGroup { start: 40, end: 50, cluster: 0, items: [1] },
  ]
}

test "the gap links overflow items, but isn't part of a group's end" {
  items = [span(0, 99), span(10, 20), span(22, 30)]
  expect arrange(items, gap: 2, max_lanes: 1).overflow_groups.size == 2
  expect arrange(items, gap: 3, max_lanes: 1).overflow_groups
    == [OverflowGroup { start: 10, end: 30, cluster: 0, items: [1, 2] }]
}

test "with no overflow there are no groups" {
  expect arrange([span(0, 9), span(0, 9)], max_lanes: 2).overflow_groups.is_empty()
}

test "a limit may be 0, or far more than is needed" {
  items = [span(7, 9), span(0, 5)]
  expect arrange(items, max_lanes: 0).overflow == [0, 1]
  expect arrange(items, max_lanes: Int.max_value()) == arrange(items)
}

test "an item widens up to its cluster's edge" {
  layout = arrange([span(0, 20), span(0, 5), span(0, 5), span(0, 5), span(8, 9), span(30, 40)])
  expect lanes(layout) == [0, 1, 2, 3, 1, 0]
  expect rooms(layout) == [0, 0, 0, 0, 2, 0]
}

test "widening stops at an item that started earlier, counting the gap" {
  layout = arrange([span(0, 2), span(0, 2), span(1, 7), span(8, 9)], gap: 2)
  expect lanes(layout) == [0, 1, 2, 0]
  expect rooms(layout) == [0, 0, 0, 1]
}

test "widening stops at an item that starts later" {
  layout = arrange([span(0, 2), span(0, 2), span(1, 6), span(5, 12), span(8, 9)])
  expect lanes(layout) == [0, 1, 2, 0, 1]
  expect rooms(layout) == [0, 0, 0, 0, 1]
}

test "items keep their old lanes" {
  expect lanes(arrange([was_in(2, 0, 9), was_in(0, 1, 9), was_in(1, 2, 9)])) == [2, 0, 1]
}

test "an old lane that's out of range isn't kept" {
  for lane in [-1, 1, Int.min_value(), Int.max_value()] {
    expect lanes(arrange([was_in(lane, 0, 5), span(7, 9), span(7, 9)])) == [0, 0, 1]
  }

  expect lanes(arrange([was_in(2, 0, 9), span(1, 9), span(2, 9)], max_lanes: 2)) == [0, 1, none]
}

test "of two items that had the same lane, the first to start keeps it" {
  expect lanes(arrange([was_in(1, 3, 9), was_in(1, 0, 5)])) == [0, 1]
}

test "a new item stays out of the lanes that others are coming back to" {
  expect lanes(arrange([span(0, 9), was_in(0, 1, 9), was_in(1, 2, 9)])) == [2, 0, 1]

  // It can use a lane that isn't wanted until it has ended.
  expect lanes(arrange([span(0, 3), span(1, 9), was_in(0, 3, 9)])) == [0, 1, 0]
}

test "a new item that can't avoid the old lanes takes the one that's wanted last" {
  expect lanes(arrange([span(0, 9), was_in(0, 1, 2), was_in(1, 3, 4)])) == [1, 0, 0]
}

test "of items that start together, a new one overflows first" {
  expect lanes(arrange([span(0, 9), was_in(0, 0, 5)], max_lanes: 1)) == [none, 0]
}

test "an item that lost its lane doesn't take that of one that starts with it" {
  items = [was_in(0, 0, 9), was_in(0, 1, 9), was_in(1, 1, 5)]
  expect lanes(arrange(items, max_lanes: 2)) == [0, none, 1]
}

test "an item that starts earlier can push an old one into overflow" {
  expect lanes(arrange([span(0, 9), was_in(0, 1, 5)], max_lanes: 1)) == [0, none]
}

test "an item that overflowed can take a lane back, if it's passed in with a stale one" {
  expect lanes(arrange([span(0, 9), was_in(0, 0, 5)], max_lanes: 1)) == [none, 0]
  expect lanes(arrange([was_in(0, 0, 9), was_in(0, 0, 5)], max_lanes: 1)) == [0, none]
}

test "a problem says what's wrong" {
  expect "{Problem.ends_before_start(3)}" == "item 3 ends before it starts"
  expect "{Problem.negative_gap}" == "the gap is negative"
  expect "{Problem.negative_max_lanes}" == "max_lanes is negative"
}

test "bad input is refused" {
  expect arrange([span(0, 1), span(5, 4), span(3, 2)]) fails :ends_before_start(1)
  expect arrange([span(0, 1)], gap: -1) fails :negative_gap
  expect arrange([span(0, 1)], max_lanes: -1) fails :negative_max_lanes
}

test "a bad gap is reported first, then a bad limit, and then a bad item" {
  expect arrange([span(5, 4)], gap: -1, max_lanes: -1) fails :negative_gap
  expect arrange([span(5, 4)], max_lanes: -1) fails :negative_max_lanes
}
