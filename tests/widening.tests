// How far items widen: first their room, and then their room below.

import spanlanes { Item, Placement, arrange }
import ./helpers { lanes, rooms, rooms_below, span, was_in, widths }

test "an item widens up to its cluster's edge" {
  layout = arrange([span(0, 20), span(0, 5), span(0, 5), span(0, 5), span(8, 9), span(30, 40)])
  expect lanes(layout) == [0, 1, 2, 3, 1, 0]
  expect rooms(layout) == [0, 0, 0, 0, 2, 0]
}

test "widening stops at an item that started earlier, counting the gap" {
  layout = arrange([span(0, 2), span(0, 2), span(1, 7), span(8, 9)], gap: 2)
  expect lanes(layout) == [0, 1, 2, 0]
  expect rooms(layout) == [0, 0, 0, 1]
}

test "widening stops at an item that starts later" {
  layout = arrange([span(0, 2), span(0, 2), span(1, 6), span(5, 12), span(8, 9)])
  expect lanes(layout) == [0, 1, 2, 0, 1]
  expect rooms(layout) == [0, 0, 0, 0, 1]
}

test "a shown item widens over one that overflows" {
  items = [span(0, 9, priority: 1), span(0, 9, priority: 1), span(5, 30), span(20, 25)]
  expect rooms(arrange(items, max_lanes: 2)) == [0, 0, none, 1]
}

test "an item that keeps a high lane widens into the empty one below it" {
  layout = arrange([was_in(0, 0, 90), was_in(1, 0, 30), was_in(2, 0, 30), was_in(2, 40, 60)])
  expect lanes(layout) == [0, 1, 2, 2] and widths(layout) == [3]
  expect rooms(layout) == [0, 0, 0, 0] and rooms_below(layout) == [0, 0, 0, 1]
}

test "an item widens through lane 0, and both ways at once" {
  early = [was_in(3, 0, 90), was_in(0, 0, 30), was_in(1, 0, 30), was_in(2, 0, 30)]
  layout = arrange(early + [was_in(2, 30, 60), was_in(1, 60, 90)])
  expect lanes(layout) == [3, 0, 1, 2, 2, 1] and widths(layout) == [4]
  expect rooms(layout) == [0, 0, 0, 0, 0, 1] and rooms_below(layout) == [0, 0, 0, 0, 2, 1]
}

fn morning() -> List<Item> {
  [was_in(2, 0, 90), was_in(0, 0, 30), was_in(1, 0, 20), was_in(1, 40, 60)]
}

test "room below counts the gap" {
  (fits, too_close) = (arrange(morning(), gap: 10), arrange(morning(), gap: 11))
  expect lanes(fits) == [2, 0, 1, 1] and lanes(too_close) == [2, 0, 1, 1]
  expect rooms(fits) == [0, 0, 0, 0] and rooms_below(fits) == [0, 0, 0, 1]
  expect rooms(too_close) == [0, 0, 0, 0] and rooms_below(too_close) == [0, 0, 0, 0]
}

test "a lane below has to be free all along the item" {
  blocked = arrange(morning() + [was_in(0, 59, 80)])
  expect lanes(blocked) == [2, 0, 1, 1, 0]
  expect rooms(blocked) == [0, 0, 0, 0, 0] and rooms_below(blocked) == [0, 0, 0, 0, 0]

  touching = arrange(morning() + [was_in(0, 60, 80)])
  expect lanes(touching) == [2, 0, 1, 1, 0]
  expect rooms(touching) == [0, 0, 0, 0, 1] and rooms_below(touching) == [0, 0, 0, 1, 0]
}

test "an item that overflows is never in the way" {
  hidden = Item { start: 0, end: 100, priority: -1 }
  layout = arrange([was_in(0, 0, 30), was_in(1, 0, 30), hidden, was_in(1, 50, 70)], max_lanes: 2)
  expect lanes(layout) == [0, 1, none, 1] and layout.overflow == [2] and widths(layout) == [2]
  expect rooms(layout) == [0, 0, none, 0] and rooms_below(layout) == [0, 0, none, 1]
}

test "with no old lanes, no item has room below" {
  layout = arrange([span(0, 90), span(0, 30), span(0, 30), span(40, 60)])
  expect lanes(layout) == [0, 1, 2, 1]
  expect rooms(layout) == [0, 0, 0, 1] and rooms_below(layout) == [0, 0, 0, 0]
}

test "an item in a high lane has room below when the others are new too" {
  layout = arrange([span(0, 9), span(0, 2), span(0, 2), was_in(2, 5, 7)])
  expect lanes(layout) == [0, 1, 2, 2]
  expect layout.placements[3] == Placement { lane: 2, room: 0, width: 3, room_below: 1 }
}

test "a lane that a lower item widens into isn't free, whichever of them starts first" {
  early = [was_in(3, 0, 99), was_in(0, 0, 30), was_in(1, 0, 30), was_in(2, 0, 30)]
  start = each(35, 40, 89)
  layout = arrange(early + [was_in(0, start, start + 10), was_in(2, 40, 90)])
  expect lanes(layout) == [3, 0, 1, 2, 0, 2]
  expect rooms(layout) == [0, 0, 0, 0, 1, 0] and rooms_below(layout) == [0, 0, 0, 0, 0, 0]
}

test "an item gets the lanes that a lower one's room stops short of" {
  early = List.filled_by(5, lane => was_in(lane, 0, if lane == 4 { 99 } else { 30 }))
  layout = arrange(early + [was_in(0, 40, 60), was_in(2, 40, 50), was_in(3, 50, 70)])
  expect lanes(layout)[5..] == [0, 2, 3]
  expect rooms(layout)[5..] == [1, 1, 0] and rooms_below(layout)[5..] == [0, 0, 1]
}

test "a short item that widens can take all of a long one's room below" {
  items = [
    was_in(0, 0, 600),
    was_in(1, 0, 30),
    was_in(2, 0, 30),
    was_in(3, 0, 30),
    was_in(3, 60, 480),
  ]
  before = arrange(items)
  expect lanes(before) == [0, 1, 2, 3, 3]
  expect rooms(before) == [0, 0, 0, 0, 0] and rooms_below(before) == [0, 0, 0, 0, 2]

  after = arrange(items + [was_in(1, 60, 65)])
  expect lanes(after) == [0, 1, 2, 3, 3, 1]
  expect rooms(after) == [0, 0, 0, 0, 0, 1] and rooms_below(after) == [0, 0, 0, 0, 0, 0]
}

test "code that builds a placement needn't give its room below" {
  expect arrange([span(0, 9)]).placements == [Placement { lane: 0, room: 0, width: 1 }]
}
