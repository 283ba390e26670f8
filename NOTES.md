# Notes

## Rules that must always hold
Two items *overlap* if they share a moment or come closer than the breathing room. A cluster is *ranked* if it needs more lanes than the limit, and its items don't all have the same priority.

1. No two items that overlap share a lane, and none leaves its cluster's width, even when every item widens both ways at once.
2. An item widens as far as it can. Its room reaches its cluster's edge, or the own lane of a shown item that it overlaps. Its room below reaches through lane 0, or to a lane that a shown item that it overlaps covers with its own lane or its room.
3. Each cluster uses exactly as many lanes as its busiest moment needs, counting the breathing room, or the lane limit if that's less.
4. Every item is placed or listed as overflow, and never both. It overflows only if, at some moment along it, every allowed lane holds a shown item of its own priority or higher. Unless its cluster is ranked, that moment is its start.
5. An item keeps its old lane if that's free when it starts, and below its cluster's width. In a ranked cluster, that goes for the items that are shown.
6. Two items share a cluster exactly when a chain of overlaps links them, whether or not they're shown, and whatever the limit and the priorities.
7. Every overflow item is in exactly one group, and no shown item is in any. Two share a group exactly when a chain of overlaps among overflow items alone links them.
8. A cluster or a group lists each of its items once, and runs from their earliest start to their latest end. A group lists them in the order that their cluster does. Clusters are in order of time, and so are groups.
9. Passing a layout's lanes back in, with nothing else changed, moves nothing, and changes no item's room or room below.
10. If one item is added as well, no other changes lanes when a lane is free all along it. Otherwise only later items of its own cluster can change lanes or go into or out of the overflow, unless there's a limit and it has a higher priority than an item there. Then earlier ones in that cluster can too, but none of higher priority than it goes into or out of the overflow.

## Other rules
- Of the items that start together, all that can have their old lanes get them before any of the rest chooses a lane.
- An item whose old lane is past its cluster's width can't keep it. But unless the limit rules that lane out, the item still goes before new ones that start with it.
- If an item has to take a lane that a later one comes back to, and two such lanes are next wanted at the same time, it takes that of the item that goes later.
