# Reviews

## 2027-01-07, of b0285e0
**No bug found.**

### What was tried
All of the calls came from a separate program that added the package with `stet add`. The README's example and the demo both print what they should.
- 60,000 random layouts of up to 400 items matched a new slow model of NOTES.md in every field. They had many ties, items of no length, clashing and negative old lanes, limits from 0 up, and times, gaps and priorities at both ends of Int.
- Each was redrawn in a shuffled order, which moved nothing, and again with one more item, which moved only what the README allows.
- 3,000 calendar days matched the model through 30 edits each: adding, removing and moving items, with the lanes passed back.
- Both recipes for priorities held in 39,000 layouts. Ranking earlier ends higher hid no more than a separate best-fit method did.
- A million items took 0.4 to 1.8 s in 12 shapes, such as all tied, skewed priorities, the largest gap and limits of 0 and 1. The slowest had a limit of 250,000 and priorities from all over Int.
- Each of the three kinds of bad input was refused with the right text.

### For the owner to decide
These all follow NOTES.md, so they aren't bugs, but a user could notice them.
1. **A short item can keep a long one thin, beside lanes that are empty nearly all along it.** This is the open question in NOTES.md. A is 0–600 with old lane 0, three items are 0–30 with old lanes 1, 2 and 3, and Y is 60–480 with old lane 3. Y has a room below of 2. Add X, which is 60–65 with old lane 1. X widens into lane 2, so Y has no room below, though no item has lane 2 as its own after 30. Read word for word, the ticket would give Y 1, but X and Y would then collide unless X's room changed. It's rare: after the edits above, it cut short 57 of 25,354 items, and 357 had some room below.
2. **An item of another priority can change which of two equals is hidden, without overlapping either.** The limit is 2. A is 0–100 and B is 10–90, both with old lane 0, and C is 10–20 with old lane 1. B overflows, and C keeps its lane. Add D, which is 95–99 with priority -1. That makes the cluster ranked, so B is shown and C overflows. It takes old lanes that clash, as they can after an item is moved.
3. **One edit can still disturb a whole cluster.** With a limit of 1, one long item that starts first hid all 1,000 that were shown. With no limit, removing one item moved 1,001 of the other 1,002. tests/costs.tests has both, and says that the owner has accepted them.

## 2027-01-07, a second review, of 1363abf
**No bug found.** This one looked where the first didn't: older versions, other targets, memory, and changing one argument at a time.

### What was tried
Most of the calls came from a separate program that added the package, and two of its older versions, with `stet add`.
- 300,000 small, crowded layouts matched 559f9b9, from before room below, in every other field. Those with no priorities or no limit also matched 611ee78, from before priorities.
- Their placements stayed the same when each cluster was arranged alone, when the limit was the largest Int in place of none, and when times were multiplied by 60,000 and moved to 2027 in milliseconds or nanoseconds, across 2^53, or to the lowest Int.
- Raising a shown item's priority by one never hid it. No item overflowed beside a lane that was empty all along it.
- As JavaScript and as Wasm, the project's tests pass, and 20,000 of those layouts gave the native checksum of lanes, room and room below.
- `stet release` passes, so the package can be shipped.
- In five shapes with priorities, old lanes and a limit of a tenth of the items, a million items took 0.6 to 2.2 s and at most 158 MB. Ten million took 8 to 37 s and 1.5 GB. A call with 20 items took 4 µs.

### For the owner to decide
The first two follow NOTES.md, and README.md warns that changing the limit can move items. None is a bug, but a user could notice them.
1. **With priorities, allowing one more lane can hide what was shown, and hide more in all.** A is 0–10 and D is 45–60, with priority 2. B is 5–30 and C is 20–50, with priority 1. E is 22–28, with priority 0. With a limit of 1, B and C overflow and E is shown. With a limit of 2, E overflows, whether or not the lanes are passed back. With B and C stretched over 1,000 short items like E, "+2 more" became "+1000 more". Without priorities, one more lane never hid a shown item in the layouts above.
2. **Narrowing a window and widening it again can change what's hidden.** The limit is 2. A is 0–60 with old lane 0, B is 10–30 with old lane 1, and C is 10–50 with none, so C overflows. Arrange them with a limit of 1 and then of 2, passing the lanes back each time. Now B overflows and C is shown, though no item changed.
3. **README.md's "about a second" for a million items is only near the mark in a native build.** The five shapes took up to 2.2 s there, 1.5 to 6 s as Wasm, and 7 to 27 s as JavaScript, which a calendar on a web page might use. In JavaScript, 100,000 took under 2 s.
