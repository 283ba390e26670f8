# Notes

## Open questions about the spec
- **Is a lane free for room below if another item's room covers it?** It's taken not to be. Say that in a cluster three lanes wide, X is 40–50 in lane 0 and Y is 40–90 in lane 2, with no item of lane 1 beside them. X has a room of 1, which has to stay as it is, so giving Y a room below of 1 would draw both in lane 1 and break rule 2. Y gets none, and stays thin even after X has ended. The alternative is to share such lanes out, which would change some items' room.

## Rules that must always hold
A cluster is *ranked* if it needs more lanes than the limit, and its items don't all have the same priority.

1. No two items in a lane overlap, or come closer than the breathing room.
2. Widening never causes a collision, and never leaves the cluster's width, even when every item widens both ways at once.
3. Without a lane limit, each cluster uses exactly as many lanes as its busiest moment needs, counting the breathing room. With one, it uses that many or the limit, whichever is less.
4. Every item is placed or listed as overflow, and never both. It overflows only if, at some moment along it, every allowed lane holds a shown item of its own priority or higher. Unless its cluster is ranked, that moment is its start.
5. An item keeps its old lane when that is free and in range. In a ranked cluster, that goes for the items that are shown.
6. Two items share a cluster exactly when a chain of overlaps links them.
7. An item widens as far as it can. Its room reaches its cluster's edge, or the own lane of a shown item that it overlaps. Its room below reaches through lane 0, or to a lane that a shown item that it overlaps covers with its own lane or its room.
8. A cluster lists each of its items once, and runs from their earliest start to their latest end. Clusters are in order of time. Priorities change nothing about them.
9. Passing a layout's lanes back in, with nothing else changed, moves nothing, and changes no item's room or room below.
10. If one item is added as well, no other changes lanes when a lane is free all along it. Otherwise only later items of its own cluster can change lanes or go into or out of the overflow, unless there's a limit and it outranks an item there. Then earlier ones in that cluster can too, but none of higher priority than it goes into or out of the overflow.
11. Every overflow item is in exactly one group, and no shown item is in any. Two share a group exactly when a chain of overlaps among overflow items alone links them, counting the breathing room.
12. A group runs from its items' earliest start to their latest end, and lists them in the order that their cluster does. Groups are in order of time.

## Other rules
tests/costs.tests shows the worst that these can do.

- An item that ends as another starts doesn't overlap it, unless there's breathing room. The room is the least distance between two items in a lane, and isn't added on both sides.
- An item of no length takes up the one unit at its start, or the breathing room if there is any.
- Overflow items belong to clusters, and link them as any item does. So clusters don't change with the lane limit.
- Items are dealt in order of their starts. Of those that start together, all that can have their old lanes get them first. Among the rest, and between two that had the same lane, those with an old lane that the limit allows go first, then the longer, then those given first.
- In a cluster that isn't ranked, the items that overflow are those that find every lane taken when they start, even if they had a lane last time.
- In a ranked cluster, items are considered from highest priority to lowest. Ties go to the earlier start, then an item with an old lane that the limit allows, then the longer, then the one given first. An item overflows if, at some moment along it, counting the breathing room, those already chosen fill the limit. Otherwise it's shown. The shown items are then dealt within the cluster's width as if the others weren't there, and their priorities play no part in that.
- An old lane is "free and in range" if it's free when the item starts, and below its cluster's width. So a cluster never stays wide just to keep an old lane, and an item that's stretched keeps its lane and moves those that it now covers.
- An item can't keep an old lane that's past its cluster's width. But unless the limit rules that lane out, the item still goes before new ones that start with it.
- An item that can't have its old lane, or has none, takes the lowest free lane that no item comes back to while it runs. If there's no such lane, it takes the free one that's wanted last. If two are next wanted at the same time, that's the lane of the item that goes later.
- An edit needn't move as few items as possible. An item that loses its lane may take another's, and so on to the end of the cluster.
- Where two items that overlap could both widen into a lane between them, the lower one gets it, however short it is.
