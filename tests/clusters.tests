// Which items overlap, and the clusters that they make.

import spanlanes { Cluster, arrange }
import ./helpers { lanes, span }

test "no items make no clusters" { expect arrange([]).clusters.is_empty() }

test "a chain of overlaps is one cluster, which only needs lanes for its busiest moment" {
  layout = arrange([span(20, 30), span(8, 15), span(0, 5), span(4, 9)])
  expect layout.cluster_of == [1, 0, 0, 0]
  expect layout.clusters == [
    Cluster { start: 0, end: 15, width: 2, lanes_needed: 2, items: [2, 3, 1] },
    Cluster { start: 20, end: 30, width: 1, lanes_needed: 1, items: [0] },
  ]
}

test "items overlap when they're closer than the gap" {
  expect arrange([span(0, 5), span(5, 9)]).cluster_of == [0, 1]
  expect arrange([span(0, 5), span(7, 9)], gap: 2).cluster_of == [0, 1]
  expect arrange([span(0, 5), span(7, 9)], gap: 3).cluster_of == [0, 0]
}

test "an item of no length takes up the unit at its start" {
  expect arrange([span(5, 5), span(5, 5)]).cluster_of == [0, 0]
  expect arrange([span(5, 5), span(5, 9)]).cluster_of == [0, 0]
  expect arrange([span(5, 5), span(0, 5)]).cluster_of == [1, 0]
  expect arrange([span(5, 5), span(6, 6)], gap: 1).cluster_of == [0, 1]
}

test "items of no length can share a lane when their starts are just the gap apart" {
  expect lanes(arrange([span(5, 5), span(6, 6)], gap: 1)) == [0, 0]
  expect lanes(arrange([span(5, 6), span(6, 7)], gap: 1)) == [0, 1]
}

test "times and gaps may be as large as an Int" {
  (low, high) = (Int.min_value(), Int.max_value())
  items = [span(low, low), span(high, high), span(high, high)]
  expect arrange(items, gap: high).cluster_of == [0, 1, 1]
  expect arrange([span(low, high), span(high, high)], gap: high).cluster_of == [0, 0]
}
