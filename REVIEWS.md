# Reviews

## 2027-01-07, of b0285e0
**No bug found.**

### What was tried
All of the calls came from a separate program that added the package with `stet add`. The README's example and the demo both print what they should.
- 60,000 random layouts of up to 400 items matched a new slow model of NOTES.md in every field. They had many ties, items of no length, clashing and negative old lanes, limits from 0 up, and times, gaps and priorities at both ends of Int.
- Each was redrawn in a shuffled order, which moved nothing, and again with one more item, which moved only what the README allows.
- 3,000 calendar days matched the model through 30 edits each: adding, removing and moving items, with the lanes passed back.
- Both recipes for priorities held in 39,000 layouts. Ranking earlier ends higher hid no more than a separate best-fit method did.
- A million items took 0.4 to 1.8 s in 12 shapes, such as all tied, skewed priorities, the largest gap and limits of 0 and 1. The slowest had a limit of 250,000 and priorities from all over Int.
- Each of the three kinds of bad input was refused with the right text.

### For the owner to decide
These all follow NOTES.md, so they aren't bugs, but a user could notice them.
1. **A short item can keep a long one thin, beside lanes that are empty nearly all along it.** This is the open question in NOTES.md. A is 0–600 with old lane 0, three items are 0–30 with old lanes 1, 2 and 3, and Y is 60–480 with old lane 3. Y has a room below of 2. Add X, which is 60–65 with old lane 1. X widens into lane 2, so Y has no room below, though no item has lane 2 as its own after 30. Read word for word, the ticket would give Y 1, but X and Y would then collide unless X's room changed. It's rare: after the edits above, it cut short 57 of 25,354 items, and 357 had some room below.
2. **An item of another priority can change which of two equals is hidden, without overlapping either.** The limit is 2. A is 0–100 and B is 10–90, both with old lane 0, and C is 10–20 with old lane 1. B overflows, and C keeps its lane. Add D, which is 95–99 with priority -1. That makes the cluster ranked, so B is shown and C overflows. It takes old lanes that clash, as they can after an item is moved.
3. **One edit can still disturb a whole cluster.** With a limit of 1, one long item that starts first hid all 1,000 that were shown. With no limit, removing one item moved 1,001 of the other 1,002. tests/costs.tests has both, and says that the owner has accepted them.
