// How priorities decide what overflows, and the groups that come of it.

import spanlanes { Cluster, arrange }
import ./helpers { group, lanes, rooms, rooms_below, span, was_in }

test "an all-day block with a low priority gives way to the meetings" {
  items = [span(0, 480, priority: -1), span(60, 120), span(120, 180), span(300, 330)]
  layout = arrange(items, max_lanes: 1)
  expect lanes(layout) == [none, 0, 0, 0] and rooms(layout) == [none, 0, 0, 0]
  expect layout.overflow == [0]
  expect layout.clusters
    == [Cluster { start: 0, end: 480, width: 1, lanes_needed: 2, items: [0, 1, 2, 3] }]
  expect layout.overflow_groups == [group(0, 480, 0, [0])]
}

test "an item that overflows never keeps another out" {
  items = [span(0, 30), span(20, 60, priority: 1), span(50, 90, priority: 2)]
  layout = arrange(items, max_lanes: 1)
  expect lanes(layout) == [0, none, 0] and rooms(layout) == [0, none, 0]
  expect layout.overflow == [1]
  expect layout.overflow_groups == [group(20, 60, 0, [1])]
}

test "an old lane doesn't save an item from a higher priority, which only matters under a limit" {
  items = [was_in(0, 0, 60), was_in(1, 10, 70), span(30, 50, priority: 5)]
  layout = arrange(items, max_lanes: 2)
  expect lanes(layout) == [0, none, 1] and rooms(layout) == [0, none, 0]
  expect layout.overflow == [1]

  unlimited = arrange(items)
  expect lanes(unlimited) == [0, 1, 2] and rooms(unlimited) == [0, 0, 0]
  expect unlimited.overflow_groups.is_empty()
}

test "an item that fits is shown, even if one of higher priority has to move for it" {
  items = [
    was_in(0, 0, 20, priority: 1),
    was_in(1, 40, 60, priority: 1),
    span(10, 50),
    span(15, 45, priority: -1),
  ]

  layout = arrange(items, max_lanes: 2)
  expect lanes(layout) == [0, 0, 1, none] and rooms(layout) == [0, 0, 0, none]
  expect layout.overflow == [3]
}

test "priorities count the gap, and items of no length" {
  items = [span(0, 30), span(33, 60, priority: 1), span(65, 65), span(65, 65, priority: 2)]
  layout = arrange(items, gap: 5, max_lanes: 1)
  expect lanes(layout) == [none, 0, none, 0] and rooms(layout) == [none, 0, none, 0]
  expect layout.overflow == [0, 2]
  expect layout.overflow_groups == [group(0, 30, 0, [0]), group(65, 65, 1, [2])]
}

test "a cluster can have several groups" {
  items = [
    span(0, 480, priority: 1),
    span(60, 120),
    span(90, 150),
    span(150, 180),
    span(600, 660),
    span(600, 630),
  ]

  layout = arrange(items, max_lanes: 1)
  expect lanes(layout) == [0, none, none, none, 0, none]
  expect rooms(layout) == [0, none, none, none, 0, none]
  expect layout.overflow_groups
    == [group(60, 150, 0, [1, 2]), group(150, 180, 0, [3]), group(600, 630, 1, [5])]
}

test "a tie goes to an item with an old lane, and a group lists its items as the cluster does" {
  items = [span(0, 60), was_in(1, 0, 30), span(0, 90), span(10, 20, priority: 1)]
  layout = arrange(items, max_lanes: 2)
  expect lanes(layout) == [none, 1, none, 0] and rooms(layout) == [none, 0, none, 0]
  expect layout.overflow == [0, 2]
  expect layout.overflow_groups == [group(0, 90, 0, [2, 0])]
}

test "a cluster with just one priority is laid out as if it had none" {
  items = [
    was_in(0, 0, 10, priority: 7),
    was_in(0, 5, 20, priority: 7),
    was_in(1, 5, 8, priority: 7),
  ]
  layout = arrange(items, max_lanes: 2)
  expect lanes(layout) == [0, none, 1] and rooms(layout) == [0, none, 0]
  expect layout.overflow == [1]

  // Another priority changes that only if it's in the same cluster.
  expect lanes(arrange(items + [span(20, 30)], max_lanes: 2)) == [0, none, 1, 0]
  expect lanes(arrange(items + [span(19, 30)], max_lanes: 2)) == [0, 1, none, 0]
}

test "a shown item doesn't stay out of the old lane of one that overflows" {
  items = [span(0, 9, priority: 1), span(1, 9, priority: 1), was_in(0, 2, 9)]
  expect lanes(arrange(items, max_lanes: 2)) == [0, 1, none]
}

test "with a limit of 0, there are still clusters and groups" {
  layout = arrange([span(0, 10, priority: 1), was_in(0, 5, 20), span(30, 30)], max_lanes: 0)
  expect lanes(layout) == [none, none, none] and layout.overflow == [0, 1, 2]
  expect layout.clusters == [
    Cluster { start: 0, end: 20, width: 0, lanes_needed: 2, items: [0, 1] },
    Cluster { start: 30, end: 30, width: 0, lanes_needed: 1, items: [2] },
  ]

  expect layout.overflow_groups == [group(0, 20, 0, [0, 1]), group(30, 30, 1, [2])]
}

test "a gap, a limit, old lanes and a priority work together, at times before 0" {
  items = [
    was_in(2, -60, 0),
    was_in(0, -60, -40),
    was_in(1, -60, -40),
    was_in(1, -35, -35),
    span(-50, -20, priority: -1),
  ]

  layout = arrange(items, gap: 5, max_lanes: 3)
  expect layout.clusters
    == [Cluster { start: -60, end: 0, width: 3, lanes_needed: 4, items: [0, 1, 2, 4, 3] }]
  expect lanes(layout) == [2, 0, 1, 1, none] and layout.overflow == [4]
  expect rooms(layout) == [0, 0, 0, 0, none] and rooms_below(layout) == [0, 0, 0, 1, none]
  expect layout.overflow_groups == [group(-50, -20, 0, [4])]
}

test "a priority may be any Int" {
  (low, high) = (Int.min_value(), Int.max_value())
  items = [low, low + 1, 0, high - 1, high].map(priority => span(0, 9, priority: priority))
  for limit in 0..=5 {
    expect arrange(items, max_lanes: limit).overflow == List.filled_by(5 - limit, at => Size(at))
  }
}
