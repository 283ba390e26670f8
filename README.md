# spanlanes
A Stet package that deals overlapping spans into the fewest parallel lanes, for calendars and timelines. It finds the clusters of linked overlaps, works out how far each span can widen, and keeps spans in the lanes that they had last time. If lanes are limited, priorities decide what's shown, and the rest is grouped for "+N more" markers.

Add it to your program with `stet add DIR me/spanlanes`, where DIR is this folder.

```stet
import me/spanlanes { Item }

fn main() {
  items = [
    Item { start: 0, end: 480, priority: -1 },  // An all-day block, which matters less.
    Item { start: 0, end: 30, old_lane: 1 },
    Item { start: 15, end: 45 },
    Item { start: 60, end: 90 },
    Item { start: 20, end: 40, priority: -1 },
    Item { start: 120, end: 150, old_lane: 1 },
  ]

  layout = spanlanes.arrange(items, gap: 5, max_lanes: 2)
  for index, placement in layout.placements {
    if placement is some(at) {
      (first, last) = (at.lane - at.room_below, at.lane + at.room)
      Console.print("item {index} is in lane {at.lane} of {at.width}, and covers {first} to {last}")
    }
  }

  for group in layout.overflow_groups {
    Console.print("+{group.items.size} more from {group.start} to {group.end}: {group.items}")
  }
}
```
```text
item 1 is in lane 1 of 2, and covers 1 to 1
item 2 is in lane 0 of 2, and covers 0 to 0
item 3 is in lane 0 of 2, and covers 0 to 1
item 5 is in lane 1 of 2, and covers 0 to 1
+2 more from 0 to 480: [0, 4]
```
To draw an item across a column, start it at `(lane - room_below) / width` of the way across, and make it `(room_below + 1 + room) / width` wide. Its `lane` is still the one to pass back next time. demo/main.stet draws a calendar that way, with a marker for each overflow group, and remembers its lanes between layouts. Build and run it with `stet run demo/main.stet`.

## The call
`arrange(items, gap: 0, max_lanes: none)` takes items in any order, and knows each by its index in that list.

| You pass | What it means |
|-|-|
| `start`, `end` | Whole numbers in any unit, such as minutes or pixels. The end isn't included, so one item may start where another ends. An item of no length takes up the unit at its start, which counts as part of any gap after it. |
| `old_lane` | The lane that the item had last time. Pass none if it's new or it overflowed, since a stale lane can push another item out. If its times changed, passing none makes it look for a free lane, and not push later items out of its old one. |
| `priority` | Any whole number, or 0 if you give none. Higher matters more. It decides who is shown under a lane limit, and never who gets which lane. |
| `gap` | The breathing room: the least distance between two items in a lane. Items that are closer count as overlapping. |
| `max_lanes` | The most lanes to use, if there's a limit. Where priorities are equal, they go to the items that start first, so one long item can hide many later ones, even those that were shown last time. |

| You get | What it holds |
|-|-|
| `placements` | For each item, none if it overflowed. Otherwise its `lane` (from 0), its cluster's `width` in lanes, its `room`: how many of the next higher lanes it can widen into, and its `room_below`: how many of the next lower ones. A lane that's in the `room` of an item that it overlaps is never in its `room_below`, so every item can widen both ways at once. |
| `overflow` | The indexes of the items that found no lane, from lowest to highest. |
| `clusters` | In order of time, each cluster's `start`, `end`, `width`, `lanes_needed` without a limit, and `items`, which include those that overflowed. |
| `cluster_of` | For each item, its index in `clusters`. |
| `overflow_groups` | In order of time, one group for each "+N more" marker: the overflow items that a chain of overlaps among themselves links, counting the gap. Each has their earliest `start`, their latest `end`, the index of their `cluster`, and the `items` in that cluster's order. |

It fails with a `Problem` if an item ends before it starts, or if `gap` or `max_lanes` is negative. It takes O(n log n) time however the items overlap, which was about a second for a million of them in the slowest shape tried, with priorities or without.

If you take one of the package's values apart with a pattern, end it with `..` to allow for new fields.

## Priorities
Priorities only matter in a cluster that's *ranked*, which means that it needs more lanes than the limit and its items don't all have the same priority. There, items are considered from highest priority to lowest. Each is shown unless, at some moment along it, those already chosen fill the limit. An old lane doesn't save an item from a higher priority. The shown items then get their lanes and room as if the others weren't there, except that the cluster and its width stay the same.

**To keep what was shown on screen,** rank it above the rest. It then stays shown as you add and remove other items, though it may change lanes. That needs its times, the gap and the limit to stay the same.
```stet
for index, placement in layout.placements {
  items[index].old_lane = placement?.lane
  items[index].priority = if placement is none { 0 } else { 1 }
}
```
**To hide as few as possible,** rank earlier ends higher.
```stet
for edit item in items { item.priority = -item.end }
```

## What's proved
The rules use two orders. An item *goes before* another if it starts earlier. Of two that start together, it's the one with an old lane that the limit allows, then the longer, and then the one that was given first. An item *ranks before* another if it has a higher priority, or has the same and goes before it.

These hold for every input. rules.stet has their exact wording, with the terms `is_running` and `goes_before` from passes/sweep.stet.
- No two items in a lane overlap. Nor do any two collide when all of them are widened both ways, and none leaves its cluster's width.
- An item's room stops only at its cluster's edge, or at the lane of an item that it overlaps.
- Its room below stops only at its cluster's edge, or at the lane or the room of an item that it overlaps. So a short item that widens can keep a long one in a higher lane thin.
- A cluster's `lanes_needed` is the number of items at its busiest moment, counting the gap. Its width is that, or `max_lanes` if that's less, and each of those lanes is used.
- Every item is either placed or listed once as overflow.
- An item overflows only if its cluster needs more lanes than the limit and, at some moment along it, every allowed lane holds a shown item of its own priority or higher. In a ranked cluster, those items all rank before it. In any other, that moment is its start, and each of them goes before it or is keeping its old lane.
- An item gets its old lane, unless one of these is true:
  - That lane is outside its cluster's width.
  - An item that started earlier is still in that lane.
  - An item that starts with it and goes before it had that lane too, and keeps it.
  - It overflows in a ranked cluster.
- A shown item that has no old lane, or can't have it, takes the lowest free lane that isn't the old lane of a later item that it overlaps. If there's no such lane, it takes the free one that such an item comes back to last. The old lanes of items that overflow in a ranked cluster don't count.
- In `cluster_of`, two items share a cluster exactly when a chain of overlaps links them.
- A cluster's `items` are just those that `cluster_of` puts in it, each once, in the order that they go.
- Every overflow item is in exactly one group, and no shown item is in any. Two share a group exactly when a chain of overlaps among overflow items links them.
- A group names its items' cluster, and lists each of them once, in the order that they go.
- A cluster or a group runs from its items' earliest start to their latest end. Clusters are in order of time and at least the gap apart, and so are groups.
- A call is refused exactly when an item ends before it starts, or `gap` or `max_lanes` is negative. The `Problem` is one that the input has, and an item that it names is the first bad one.
- Every call ends, and none panics unless memory or the stack runs out.

stability.stet proves these of one layout and the next, with or without a lane limit, and whatever the priorities.
- Passing the lanes back in changes no item's lane, room, room below or width, or whether it overflows.
- Say that you also add one item, with no old lane, at the end of the list. Any width, room or room below may then change, but there are limits on which items *move*: change lanes, or go into or out of the overflow.
  - If a lane within its cluster's new width is free all along it, it's shown, and no other item moves.
  - Otherwise only items of its own cluster can move. They all start after it, unless there's a limit and it has a higher priority than an item in that cluster.
  - No item of higher priority than it goes into or out of the overflow.

### Where the proofs stop
- The two proofs about the next layout need the same times, priorities, gap and limit, the items in the same order, and every lane passed back, with none for an item that overflowed. If you remove an item, change its times or priority, add several or change the limit, each layout still follows the rules for a single layout, but no proof limits how many items move or overflow. It can be nearly all of a cluster, even where a few would do.
- All of the proofs assume that Stet's standard library, such as its sort and its heap, does what it claims.

## What's only tested
- The time. test/large.stet arranges about 200,000 items in 22 shapes, including gaps, lane limits, old lanes that clash, much room below and a different priority for each item. It fails if one large list takes over 12 times as long as 64 small ones with as many items in all, in each of three tries. That catches quadratic time in those shapes, but wouldn't catch an extra factor of log n.
- That the two rules about the next layout also hold if you reorder the items. The tests try them reversed and shuffled.
- The two recipes for priorities.
- That taking the priorities away changes no cluster, and no placement outside a ranked cluster. The rules above are proved for both layouts, but only the tests compare the two.
- The text of each `Problem`, and the demo's drawing.

The tests also compare generated layouts, lane for lane, with a slow model of the rules. None of the rules above relies on a check at run time.
