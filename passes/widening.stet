// Finds how far each turn can widen toward the higher lanes.
//
// An item stops short of the own lane of every higher item that it overlaps, and nothing widens
// toward the lower lanes, so two items never widen into the same space.

import ./max_tree { MaxTree }

// Returns, for each turn that has a lane, the first higher lane that it can't widen into. That's
// the nearest one with an item that overlaps it, or else its width.
pub fn find_stops(reach: [Size], widths: [Size], lanes: [Size?]) -> List<Size> {
  stops = stop_at_earlier(reach, widths, lanes)
  stop_at_later(reach, stops, lanes)
}

// Lowers each turn's bound to the nearest lane that holds an earlier turn that it overlaps.
fn stop_at_earlier(reach: [Size], bounds: [Size], lanes: [Size?]) -> List<Size> {
  var stops = copy bounds

  // For each lane, the reach of the last turn in it so far.
  var reaches = MaxTree.filled(lane_count(bounds), 0)
  for turn, placed in lanes {
    lane = placed else continue
    stops[turn] = reaches.first_at_least(lane + 1, bounds[turn], turn + 1) else bounds[turn]
    reaches.set(lane, reach[turn])
  }

  stops
}

// Lowers each turn's bound to the nearest lane that holds a later turn that it overlaps.
fn stop_at_later(reach: [Size], bounds: [Size], lanes: [Size?]) -> List<Size> {
  var stops = copy bounds

  // For each lane, the next turn in it. They're negated, since the tree looks for large numbers.
  var next_turns = MaxTree.filled(lane_count(bounds), -lanes.size)
  for turn, placed in reverse lanes {
    lane = placed else continue
    last_overlapped = reach[turn] - 1
    stops[turn] =
      next_turns.first_at_least(lane + 1, bounds[turn], -last_overlapped) else bounds[turn]
    next_turns.set(lane, -turn)
  }

  stops
}

fn lane_count(bounds: [Size]) -> Size { bounds.max() else 0 }
