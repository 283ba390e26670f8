// What overflows under a lane limit when priorities are equal, and how the overflow is grouped.

import spanlanes { OverflowGroup, arrange }
import ./helpers { lanes, span, was_in }

test "an item that finds every lane taken overflows, and blocks nothing" {
  layout = arrange([span(2, 20), span(0, 5), span(1, 5), span(6, 9), span(6, 9)], max_lanes: 2)
  expect lanes(layout) == [none, 0, 1, 0, 1]
  expect layout.overflow == [0]
  expect layout.clusters.map(cluster => (cluster.width, cluster.lanes_needed)) == [(2, 3)]
}

test "a limit may be 0, or far more than is needed" {
  items = [span(7, 9), span(0, 5)]
  expect arrange(items, max_lanes: 0).overflow == [0, 1]
  expect arrange(items, max_lanes: Int.max_value()) == arrange(items)
}

test "of items that start together, a new one overflows first" {
  expect lanes(arrange([span(0, 9), was_in(0, 0, 5)], max_lanes: 1)) == [none, 0]
}

test "an item that starts earlier can push an old one into overflow" {
  expect lanes(arrange([span(0, 9), was_in(0, 1, 5)], max_lanes: 1)) == [0, none]
}

test "an item that overflowed can take a lane back, if it's passed in with a stale one" {
  expect lanes(arrange([span(0, 9), was_in(0, 0, 5)], max_lanes: 1)) == [none, 0]
  expect lanes(arrange([was_in(0, 0, 9), was_in(0, 0, 5)], max_lanes: 1)) == [0, none]
}

test "overflow is grouped by its own overlaps, and shown items don't link it" {
  layout = arrange([span(0, 99), span(40, 50), span(10, 30), span(15, 20), span(25, 38)], 0, 1)
  expect layout.overflow_groups == [
    OverflowGroup { start: 10, end: 38, cluster: 0, items: [2, 3, 4] },
    OverflowGroup { start: 40, end: 50, cluster: 0, items: [1] },
  ]
}

test "the gap links overflow items, but isn't part of a group's end" {
  items = [span(0, 99), span(10, 20), span(22, 30)]
  expect arrange(items, gap: 2, max_lanes: 1).overflow_groups.size == 2
  expect arrange(items, gap: 3, max_lanes: 1).overflow_groups
    == [OverflowGroup { start: 10, end: 30, cluster: 0, items: [1, 2] }]
}

test "with no overflow there are no groups" {
  expect arrange([span(0, 9), span(0, 9)], max_lanes: 2).overflow_groups.is_empty()
}
