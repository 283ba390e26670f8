// Gives each turn a lane.

import ./max_tree { MaxTree }

// What the tree of lanes holds for each one.
const busy = 0
const free = 1

type Hold { until: Size, lane: Size }

fn ends_sooner(a: Hold, b: Hold) -> Bool { a.until < b.until }

// Returns each turn's lane, which is below its width, or none if all of those lanes were taken.
// Turns are in order of their starts, so a lane that's free at an item's turn is free all along it.
pub fn deal(reach: [Size], widths: [Size]) -> List<Size?> {
  var lanes = List<Size?>(), holds = Heap<Hold>()
  var states = MaxTree.filled(widths.max() else 0, free)
  for turn, until in reach {
    while holds.peek() is some(hold) and hold.until <= turn {
      states.set(hold.lane, free)
      holds.pop(ends_sooner)
    }

    chosen = states.first_at_least(0, widths[turn], free)
    if chosen is some(lane) {
      states.set(lane, busy)
      holds.push(Hold { until, lane }, ends_sooner)
    }

    lanes.push(chosen)
  }

  lanes
}
