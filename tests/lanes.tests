// Which lane each item gets, with and without old lanes.

import spanlanes { arrange }
import ./helpers { lanes, span, was_in }

test "an item takes the lowest free lane" {
  expect lanes(arrange([span(0, 4), span(1, 9), span(2, 4), span(4, 6)])) == [0, 1, 2, 0]
}

test "of items that start together, the longer go first, and then those given first" {
  expect lanes(arrange([span(0, 3), span(0, 9), span(0, 3)])) == [1, 0, 2]
}

test "who goes first depends on the limit, and not on how many other items there are" {
  pair = [span(0, 9), was_in(2, 0, 5)]
  expect lanes(arrange(pair + [span(20, 30)])) == [1, 0, 0]
  expect lanes(arrange(pair)) == [1, 0]
  expect lanes(arrange(pair, max_lanes: 3)) == [1, 0]
  expect lanes(arrange(pair, max_lanes: 2)) == [0, 1]
  expect lanes(arrange([span(0, 9), was_in(Int.max_value(), 0, 5)])) == [1, 0]
  expect lanes(arrange([span(0, 9), was_in(-1, 0, 5)])) == [0, 1]
}

test "items keep their old lanes" {
  expect lanes(arrange([was_in(2, 0, 9), was_in(0, 1, 9), was_in(1, 2, 9)])) == [2, 0, 1]
}

test "an old lane that's out of range isn't kept" {
  for lane in [-1, 1, Int.min_value(), Int.max_value()] {
    expect lanes(arrange([was_in(lane, 0, 5), span(7, 9), span(7, 9)])) == [0, 0, 1]
  }

  expect lanes(arrange([was_in(2, 0, 9), span(1, 9), span(2, 9)], max_lanes: 2)) == [0, 1, none]
}

test "of two items that had the same lane, the first to start keeps it" {
  expect lanes(arrange([was_in(1, 3, 9), was_in(1, 0, 5)])) == [0, 1]
}

test "a new item stays out of the lanes that others are coming back to" {
  expect lanes(arrange([span(0, 9), was_in(0, 1, 9), was_in(1, 2, 9)])) == [2, 0, 1]

  // It can use a lane that isn't wanted until it has ended.
  expect lanes(arrange([span(0, 3), span(1, 9), was_in(0, 3, 9)])) == [0, 1, 0]
}

test "a new item that can't avoid the old lanes takes the one that's wanted last" {
  expect lanes(arrange([span(0, 9), was_in(0, 1, 2), was_in(1, 3, 4)])) == [1, 0, 0]
}

test "an item that lost its lane doesn't take that of one that starts with it" {
  items = [was_in(0, 0, 9), was_in(0, 1, 9), was_in(1, 1, 5)]
  expect lanes(arrange(items, max_lanes: 2)) == [0, none, 1]
}
