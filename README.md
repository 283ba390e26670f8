# spanlanes
On a calendar or a timeline, events that overlap have to sit side by side. This Stet package works out where they go. You give it items with starts and ends, and it deals them into the fewest parallel lanes and says how far each can widen into free ones.

## A first layout
Add the package to your program with `stet add DIR me/spanlanes`, where DIR is this folder. Then put this in src/main.stet, and run it with `stet run`.

```stet
import me/spanlanes { Item }

fn main() {
  // The times are minutes after 9:00.
  items = [
    Item { start: 0, end: 120 },
    Item { start: 0, end: 30 },
    Item { start: 15, end: 45 },
    Item { start: 60, end: 90 },
    Item { start: 180, end: 240 },
  ]

  layout = spanlanes.arrange(items)
  for index, placement in layout.placements {
    if placement is some(at) {
      Console.print("item {index} is in lane {at.lane} of {at.width}, with a room of {at.room}")
    }
  }
}
```
```text
item 0 is in lane 0 of 3, with a room of 0
item 1 is in lane 1 of 3, with a room of 0
item 2 is in lane 2 of 3, with a room of 0
item 3 is in lane 1 of 3, with a room of 1
item 4 is in lane 0 of 1, with a room of 0
```
Overlaps link the first four items, so they make one *cluster*. Three of them run at once, so its *width* is three lanes. Lane 2 is free all along item 3, which can widen into it, and so has a *room* of 1. Item 4 overlaps nothing, and is a cluster of its own.

To draw an item across a column, start it at `(lane - room_below) / width` of the way across, and make it `(room_below + 1 + room) / width` wide. Its `room_below` counts the free lanes on its other side, toward lane 0.

When you lay the items out again, pass each one's `lane` back as its `old_lane`, and it stays there if it can. demo/main.stet draws a calendar that way. You can run it from this folder with `stet run demo/main.stet`.

## Limiting the lanes
If there's only space for a few lanes, pass `max_lanes`. The items that don't fit *overflow*. They have no placement, and are listed in groups, so that you can draw a "+N more" marker for each group. If you give items a `priority`, that decides which of them are shown. This example also passes two old lanes, and asks for a `gap` of five minutes between the items in a lane.

```stet
import me/spanlanes { Item }

fn main() {
  items = [
    Item { start: 0, end: 480, priority: -1 },  // An all-day block, which matters less.
    Item { start: 0, end: 30, old_lane: 1 },
    Item { start: 15, end: 45 },
    Item { start: 60, end: 90 },
    Item { start: 20, end: 40, priority: -1 },
    Item { start: 120, end: 150, old_lane: 1 },
  ]

  layout = spanlanes.arrange(items, gap: 5, max_lanes: 2)
  for index, placement in layout.placements {
    if placement is some(at) {
      (first, last) = (at.lane - at.room_below, at.lane + at.room)
      Console.print("item {index} is in lane {at.lane} of {at.width}, and covers {first} to {last}")
    }
  }

  for group in layout.overflow_groups {
    Console.print("+{group.items.size} more from {group.start} to {group.end}: {group.items}")
  }
}
```
```text
item 1 is in lane 1 of 2, and covers 1 to 1
item 2 is in lane 0 of 2, and covers 0 to 0
item 3 is in lane 0 of 2, and covers 0 to 1
item 5 is in lane 1 of 2, and covers 0 to 1
+2 more from 0 to 480: [0, 4]
```

### Priorities
Priorities only matter in a cluster that's *ranked*, which means that it needs more lanes than the limit and its items don't all have the same priority. There, items are considered from highest priority to lowest. Each is shown unless, at some moment along it, those already chosen fill the limit. An old lane doesn't save an item from a higher priority. The shown items then get their lanes and room as if the others weren't there, except that the cluster and its width stay the same.

**To keep what was shown on screen,** rank it above the rest. It then stays shown as you add and remove other items, though it may change lanes. That needs its times, the gap and the limit to stay the same.
```stet
for index, placement in layout.placements {
  items[index].old_lane = placement?.lane
  items[index].priority = if placement is none { 0 } else { 1 }
}
```
**To hide as few as possible,** rank earlier ends higher.
```stet
for edit item in items { item.priority = -item.end }
```

### Changing the limit
Changing the limit can change what's hidden, in two ways that may surprise you.

**One more lane can hide an item that was shown.** Say that A is 0–10 and B is 45–60, both with priority 2. C is 5–30 and D is 20–50, both with priority 1, and E is 22–28 with priority 0. With a limit of 1, C and D overflow, which leaves space for E. With a limit of 2, they're both shown, and E overflows.

**Narrowing the limit and widening it again may not bring the same items back.** Say that A is 0–60 with old lane 0, B is 10–30 with old lane 1, and C is 10–50. With a limit of 2, C overflows. If you pass the lanes back with a limit of 1, B overflows too, and so no longer has an old lane. If you pass those back with a limit of 2, C gets lane 1 because it's longer, and B overflows.

## The call
`arrange(items, gap: 0, max_lanes: none)` takes items in any order, and knows each by its index in that list.

| You pass | What it means |
|-|-|
| `start`, `end` | Whole numbers in any unit, such as minutes or pixels. The end isn't included, so one item may start where another ends. An item of no length takes up the unit at its start, which counts as part of any gap after it. |
| `old_lane` | The lane that the item had last time. Pass none if it's new or it overflowed, since a stale lane can push another item out. If its times changed, passing none makes it look for a free lane, and not push later items out of its old one. |
| `priority` | Any whole number, or 0 if you give none. Higher matters more. It decides who is shown under a lane limit, and never who gets which lane. |
| `gap` | The breathing room: the least distance between two items in a lane. Items that are closer count as overlapping. |
| `max_lanes` | The most lanes to use, if there's a limit. Where priorities are equal, they go to the items that start first, so one long item can hide many later ones, even those that were shown last time. |

| You get | What it holds |
|-|-|
| `placements` | For each item, none if it overflowed. Otherwise its `lane` (from 0), its cluster's `width` in lanes, its `room`: how many of the next higher lanes it can widen into, and its `room_below`: how many of the next lower ones. A lane that's in the `room` of an item that it overlaps is never in its `room_below`, so every item can widen both ways at once. |
| `overflow` | The indexes of the items that found no lane, from lowest to highest. |
| `clusters` | In order of time, each cluster's `start`, `end`, `width`, `lanes_needed` without a limit, and `items`, which include those that overflowed. |
| `cluster_of` | For each item, its index in `clusters`. |
| `overflow_groups` | In order of time, one group for each "+N more" marker: the overflow items that a chain of overlaps among themselves links, counting the gap. Each has their earliest `start`, their latest `end`, the index of their `cluster`, and the `items` in that cluster's order. |

The call fails with a `Problem` if an item ends before it starts, or if `gap` or `max_lanes` is negative.

If you take one of the package's values apart with a pattern, end it with `..` to allow for new fields.

### How long it takes
A call takes O(n log n) time, however the items overlap. A million long items, with old lanes, scattered priorities and a limit of 100,000, take about 2.5 s natively, and 13 to 26 s as JavaScript, depending on the machine. A million short items with none of those take about 1 s natively and 7 s as JavaScript.

## What's proved
The rules use two orders. An item *goes before* another if it starts earlier. Of two that start together, it's the one with an old lane that the limit allows, then the longer, and then the one that was given first. An item *ranks before* another if it has a higher priority, or has the same and goes before it.

The following rules are proved for every input. rules.stet is a map of their exact wording.
- No two items in a lane overlap. Nor do any two collide when all of them are widened both ways, and none leaves its cluster's width.
- An item's room stops only at its cluster's edge, or at the lane of an item that it overlaps.
- Its room below stops only at its cluster's edge, or at the lane or the room of an item that it overlaps. So a short item that widens can keep a long one in a higher lane thin.
- A cluster's `lanes_needed` is the number of items at its busiest moment, counting the gap. Its width is that, or `max_lanes` if that's less, and each of those lanes is used.
- Every item is either placed or listed once as overflow.
- An item overflows only if its cluster needs more lanes than the limit and, at some moment along it, every allowed lane holds a shown item of its own priority or higher. In a ranked cluster, those items all rank before it. In any other, that moment is its start, and each of them goes before it or is keeping its old lane.
- An item gets its old lane, unless one of these is true:
  - That lane is outside its cluster's width.
  - An item that started earlier is still in that lane.
  - An item that starts with it and goes before it had that lane too, and keeps it.
  - It overflows in a ranked cluster.
- A shown item that has no old lane, or can't have it, takes the lowest free lane that isn't the old lane of a later item that it overlaps. If there's no such lane, it takes the free one that such an item comes back to last. The old lanes of items that overflow in a ranked cluster don't count.
- In `cluster_of`, two items share a cluster exactly when a chain of overlaps links them.
- A cluster's `items` are just those that `cluster_of` puts in it, each once, in the order that they go.
- Every overflow item is in exactly one group, and no shown item is in any. Two share a group exactly when a chain of overlaps among overflow items links them.
- A group names its items' cluster, and lists each of them once, in the order that they go.
- A cluster or a group runs from its items' earliest start to their latest end. Clusters are in order of time and at least the gap apart, and so are groups.
- A call is refused exactly when an item ends before it starts, or `gap` or `max_lanes` is negative. The `Problem` is one that the input has, and an item that it names is the first bad one.
- Every call ends, and none panics unless memory or the stack runs out.

stability.stet proves these of one layout and the next, with or without a lane limit, and whatever the priorities.
- Passing the lanes back in changes no item's lane, room, room below or width, or whether it overflows.
- Say that you also add one item, with no old lane, at the end of the list. Any width, room or room below may then change, but there are limits on which items *move*: change lanes, or go into or out of the overflow.
  - If a lane within its cluster's new width is free all along it, it's shown, and no other item moves.
  - Otherwise only items of its own cluster can move. They all start after it, unless there's a limit and it has a higher priority than an item in that cluster.
  - No item of higher priority than it goes into or out of the overflow.

### What `stet add` says about panics
`stet add` reports that the package has 73 unproved guards that could panic, and a loop that may not terminate. A guard is a check at run time, such as that an index is in range. That count comes from a quick check, which doesn't use most of the package's claims. The full proof does use them, and shows that no call of `arrange` fails any of those guards, and that the loop ends. You can run it in your own project with `stet prove deps`.

The guards are still in the program that you build, so a program that says `must not panic` can't be released with a call of `arrange`. One that says `must only panic explicitly` can. The proof also makes an exception for the stack, since the package searches its trees by recursion. That goes about log n calls deep, though the depth isn't proved.

### Where the proofs stop
- The two proofs about the next layout need the same times, priorities, gap and limit, the items in the same order, and every lane passed back, with none for an item that overflowed. If you remove an item, change its times or priority, add several or change the limit, each layout still follows the rules for a single layout, but no proof limits how many items move or overflow. It can be nearly all of a cluster, even where a few would do.
- All of the proofs assume that Stet's standard library, such as its sort and its heap, does what it claims.

## What's only tested
- The time is only tested. test/large.stet arranges about 200,000 items in 22 shapes, including gaps, lane limits, old lanes that clash, much room below and a different priority for each item. It fails if one large list takes over 12 times as long as 64 small ones with as many items in all, in each of three tries. That catches quadratic time in those shapes, but wouldn't catch an extra factor of log n.
- The tests check that the two rules about the next layout also hold if you reorder the items, by trying them reversed and shuffled.
- The examples on this page and the two recipes for priorities are tested.
- Taking the priorities away changes no cluster, and no placement outside a ranked cluster. The rules above are proved for both layouts, but only the tests compare the two.
- The text of each `Problem` and the demo's drawing are tested, and so is which `Problem` you get if the input has several.

The tests also compare generated layouts, lane for lane, with a slow model of the rules. None of the proved rules relies on a check at run time.
