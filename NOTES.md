# Notes

## Open questions about the spec
Each has the answer that the package gives today. tests/open_questions.tests shows the costs.

- **Which items overflow?** Those that find every lane taken when they start, even if they had a lane last time. So with a limit of 1, a long item that starts first hides 1,000 short ones, where hiding it would show them all. Removing an item can do that too, by letting in a long one that was hidden. The alternatives are to let items that were shown stay shown, or to hide as few as possible.
- **When is an old lane "free and in range"?** Free when the item starts, and below its cluster's width. So a cluster never stays wide just to keep an old lane. But an item that's stretched keeps its lane, and moves every item that it now covers there. The alternative is to count a lane as free only if it's free all along the item.
- **Should an edit move as few items as possible?** It doesn't, since an item that loses its lane may take another's, and so on to the end of the cluster. Removing one item can move 1,001 where moving two would do, and adding items or changing times can start such a chain too. The alternative is to search for a layout with fewer moves, which would be slower.
- **Does an old lane that's past its cluster's width count for anything?** The item can't keep it. But unless the limit rules that lane out, the item still goes before new ones that start with it, and that can cost a third item its old lane. The alternative is to treat the item as new.
- **Which way does an item widen?** Only toward higher lanes, so that two items never want the same empty space. So an item that keeps a high lane stays narrow, even if the lane below it is empty. The alternative is to report room on both sides.
- **Does an item that ends as another starts overlap it?** No, unless there's breathing room. The room is the least distance between two items in a lane, and isn't added on both sides.
- **What does an item of no length take up?** The one unit at its start, or the breathing room if there is any. Otherwise two milestones at the same time would be drawn on top of each other. The alternative is the unit and then the room.
- **Do overflow items belong to clusters?** Yes, and they link them as any item does. So clusters don't change with the lane limit, and each can show its own "+3 more".

## Rules that must always hold
1. No two items in a lane overlap, or come closer than the breathing room.
2. Widening never causes a collision, and never leaves the cluster's width.
3. Without a lane limit, each cluster uses exactly as many lanes as its busiest moment needs, counting the breathing room. With one, it uses that many or the limit, whichever is less.
4. Every item is placed or listed as overflow, and never both. It overflows only if every allowed lane is taken when it starts.
5. An item keeps its old lane when that is free and in range.
6. Two items share a cluster exactly when a chain of overlaps links them.
7. An item can widen all the way to the next item in its way, or to its cluster's edge.
8. A cluster lists each of its items once, and runs from their earliest start to their latest end. Clusters are in order of time.
9. Passing a layout's lanes back in, with nothing else changed, moves nothing.
10. If one item is added as well, no other changes lanes when a lane is free all along it. Otherwise only later items of its own cluster can.

## Other rules
- Items are dealt in order of their starts. Of those that start together, all that can have their old lanes get them first. Among the rest, and between two that had the same lane, those with an old lane that the limit allows go first, then the longer, then those given first.
- An item that can't have its old lane, or has none, takes the lowest free lane that no item comes back to while it runs. If there's no such lane, it takes the free one that's wanted last. If two are next wanted at the same time, that's the lane of the item that goes later.
