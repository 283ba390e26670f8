# spanlanes
A Stet package that deals overlapping spans into the fewest parallel lanes, for calendars and timelines. It finds the clusters of linked overlaps, works out how far each span can widen, and keeps spans in the lanes that they had last time.

Add it to your program with `stet add DIR me/spanlanes`, where DIR is this folder.

```stet
import me/spanlanes { Item }

fn main() {
  items = [
    Item { start: 0, end: 120 },
    Item { start: 0, end: 30, old_lane: 2 },
    Item { start: 15, end: 45 },
    Item { start: 20, end: 40 },
    Item { start: 60, end: 90 },
  ]

  layout = spanlanes.arrange(items, gap: 5, max_lanes: 3)
  for index, placement in layout.placements {
    if placement is some(at) {
      Console.print("item {index} is in lane {at.lane} of {at.width}, with room for {at.room} more")
    }
  }

  Console.print("overflow: {layout.overflow}")
}
```
```text
item 0 is in lane 0 of 3, with room for 0 more
item 1 is in lane 2 of 3, with room for 0 more
item 2 is in lane 1 of 3, with room for 0 more
item 4 is in lane 1 of 3, with room for 1 more
overflow: [3]
```
To draw an item across a column, start it at `lane / width` of the way across, and make it `(1 + room) / width` wide. demo/main.stet draws a calendar that way, and remembers its lanes between layouts. Build and run it with `stet run demo/main.stet`.

## The call
`arrange(items, gap: 0, max_lanes: none)` takes items in any order, and knows each by its index in that list.

| You pass | What it means |
|-|-|
| `start`, `end` | Whole numbers in any unit, such as minutes or pixels. The end isn't included, so one item may start where another ends. An item of no length takes up the unit at its start. |
| `old_lane` | The lane that the item had last time, if any. |
| `gap` | The breathing room: the least distance between two items in a lane. Items that are closer count as overlapping. |
| `max_lanes` | The most lanes to use, if there's a limit. |

| You get | What it holds |
|-|-|
| `placements` | For each item, none if it overflowed. Otherwise its `lane` (from 0), its cluster's `width` in lanes, and its `room`: how many of the next higher lanes it can widen into. |
| `overflow` | The indexes of the items that found no lane, from lowest to highest. |
| `clusters` | In order of time, each cluster's `start`, `end`, `width`, `lanes_needed` without a limit, and `items`, which include those that overflowed. |
| `cluster_of` | For each item, its index in `clusters`. |

It fails with a `Problem` if an item ends before it starts, or if `gap` or `max_lanes` is negative. It takes O(n log n) time however the items overlap, which was under a second for a million of them.

## What's proved
These hold for every input. rules.stet has their exact wording.
- No two items in a lane overlap. Nor do any two collide when all of them are widened, and none leaves its cluster's width.
- An item's room reaches its cluster's edge, or a lane with an item that it overlaps.
- A cluster's width is the number of items at its busiest moment, counting the gap, or `max_lanes` if that's less. Each of those lanes is used.
- Every item is either placed or listed once as overflow. It overflows only if there's a limit, and all of those lanes are taken when it starts.
- An item gets its old lane, unless that's outside its cluster's width or the lane is in use at its start by an item that started earlier or had the same old lane.
- In `cluster_of`, two items share a cluster exactly when a chain of overlaps links them.
- Only the input listed above is refused. Every call ends, and none panics unless memory or the stack runs out.

## What's only tested
- New items stay out of the lanes that others are coming back to. With no lane limit, adding one item moves no others if a lane is free all along it.
- Passing a layout's lanes back in, with nothing else changed, moves nothing.
- Which free lane an item takes, and which of the items that start together goes first.
- The order of `clusters`, each one's `start`, `end` and `items`, and which `Problem` is reported.

The tests also check generated layouts against a slow model of the rules, and test/large.stet arranges 200,000 items in seven shapes.
