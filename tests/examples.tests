// Layouts that were worked out by hand.

import spanlanes { Cluster, Item, arrange }

fn span(start: Int, end: Int) -> Item { Item { start, end } }

test "no items make no clusters" { expect arrange([]).clusters.is_empty() }

test "a chain of overlaps is one cluster, which only needs lanes for its busiest moment" {
  layout = arrange([span(20, 30), span(8, 15), span(0, 5), span(4, 9)])
  expect layout.cluster_of == [1, 0, 0, 0]
  expect layout.clusters == [
    Cluster { start: 0, end: 15, lanes_needed: 2, items: [2, 3, 1] },
    Cluster { start: 20, end: 30, lanes_needed: 1, items: [0] },
  ]
}

test "items overlap when they're closer than the gap" {
  expect arrange([span(0, 5), span(5, 9)]).cluster_of == [0, 1]
  expect arrange([span(0, 5), span(7, 9)], gap: 2).cluster_of == [0, 1]
  expect arrange([span(0, 5), span(7, 9)], gap: 3).cluster_of == [0, 0]
}

test "an item of no length takes up the unit at its start" {
  expect arrange([span(5, 5), span(5, 5)]).cluster_of == [0, 0]
  expect arrange([span(5, 5), span(5, 9)]).cluster_of == [0, 0]
  expect arrange([span(5, 5), span(0, 5)]).cluster_of == [1, 0]
  expect arrange([span(5, 5), span(6, 6)], gap: 1).cluster_of == [0, 1]
}

test "times and gaps may be as large as an Int" {
  (low, high) = (Int.min_value(), Int.max_value())
  items = [span(low, low), span(high, high), span(high, high)]
  expect arrange(items, gap: high).cluster_of == [0, 1, 1]
  expect arrange([span(low, high), span(high, high)], gap: high).cluster_of == [0, 0]
}

test "bad input is refused" {
  expect arrange([span(0, 1), span(5, 4), span(3, 2)]) fails :ends_before_start(1)
  expect arrange([span(0, 1)], gap: -1) fails :negative_gap
}
