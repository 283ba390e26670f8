// The worst that the rules can do: how much one edit, or a change of limit, can move or hide.

import spanlanes { Item, arrange }
import ./helpers { group, lanes, passed_back, rooms, rooms_below, span, was_in }

const many = 1000

// Returns meetings that start every 10 minutes, from minute 10 on.
fn meetings(length: Int) -> List<Item> {
  List.filled_by(many, index => span(10 + 10 * index, 10 + 10 * index + length))
}

// Lays the items out, and returns them with their lanes as their old lanes.
fn drawn(items: [Item], max_lanes: Int? = none) -> List<Item> {
  passed_back(items, arrange(items, max_lanes: max_lanes))
}

// Counts the items that had a lane, and now have another or none.
fn count_moved(items: [Item]) -> Int {
  var moved = 0
  for index, lane in lanes(arrange(items)) {
    if items[index].old_lane is some(was) and lane != Size(was) { moved += 1 }
  }

  moved
}

test "one long item that starts first can put all the others into overflow" {
  items = drawn(meetings(10), max_lanes: 1) + [span(0, 20 * many)]
  expect arrange(items, max_lanes: 1).overflow.size == many
}

test "removing an item can let in a hidden one, which hides all that were shown" {
  items = drawn([span(0, 2), span(1, 20 * many)] + meetings(10), max_lanes: 1)
  expect arrange(items, max_lanes: 1).overflow == [1]
  expect arrange(items[1..], max_lanes: 1).overflow.size == many
}

test "narrowing the limit and widening it again can change what's hidden" {
  var items: List<Item> = [was_in(0, 0, 60), was_in(1, 10, 30), span(10, 50)]
  steps: List<(Int, List<Size?>)> = [(2, [0, 1, none]), (1, [0, none, none]), (2, [0, none, 1])]
  for (limit, expected) in steps {
    layout = arrange(items, max_lanes: limit)
    expect lanes(layout) == expected
    expect (rooms(layout) + rooms_below(layout)).all(room => room is none or room == 0)
    items = passed_back(items, layout)
  }
}

test "a stretched item keeps its lane and moves all the others, unless it's passed as new" {
  var items = drawn([span(0, 5)] + meetings(10))
  items[0].end = 20 * many
  expect count_moved(items) == many

  items[0].old_lane = none
  expect count_moved(items) == 0
}

test "removing an item can move a whole chain, where moving two items would do" {
  var items = drawn([span(1, 4), span(1, 4), span(2, 11)] + meetings(15))
  _ = items.remove(0)
  expect count_moved(items) == many + 1

  items[0].old_lane = 0
  items[1].old_lane = 1
  expect count_moved(items) == 0
}

test "an old lane past the cluster's width can cost another item its own" {
  others = [span(0, 9), was_in(1, 4, 6)]
  expect lanes(arrange([span(0, 2)] + others)) == [1, 0, 1]
  expect lanes(arrange([was_in(2, 0, 2)] + others)) == [0, 1, 0]
}

test "one more lane can hide an item that was shown" {
  items = [
    span(0, 10, priority: 2),
    span(45, 60, priority: 2),
    span(5, 30, priority: 1),
    span(20, 50, priority: 1),
    span(22, 28),
  ]

  narrow = arrange(items, max_lanes: 1)
  expect lanes(narrow) == [0, 0, none, none, 0] and rooms(narrow) == [0, 0, none, none, 0]
  expect rooms_below(narrow) == [0, 0, none, none, 0]
  expect narrow.overflow_groups == [group(5, 50, 0, [2, 3])]

  wide = arrange(items, max_lanes: 2)
  expect lanes(wide) == [0, 1, 1, 0, none] and rooms(wide) == [0, 0, 0, 0, none]
  expect rooms_below(wide) == [0, 0, 0, 0, none] and wide.overflow == [4]
}
