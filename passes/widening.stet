// Finds how far each turn can widen, first toward the higher lanes and then toward the lower ones.
//
// An item stops short of the own lane of every higher item that it overlaps, and of all that a
// lower one has widened into, so two items never widen into the same space.

import ./dealing { is_packed }
import ./max_tree { MaxTree }

pub spec fn turns_overlap(reach: [Size], a: Int, b: Int) -> Bool {
  require 0 <= a < reach.size and 0 <= b < reach.size

  a < reach[b] and b < reach[a]
}

// Says whether stop is the first lane above this turn's that holds one of the turns in from..to
// that it overlaps, or else is the bound.
pub spec fn is_stop(
  reach: [Size],
  lanes: [Size?],
  turn: Int,
  from: Int,
  to: Int,
  bound: Int,
  stop: Int,
) -> Bool {
  require lanes.size == reach.size and 0 <= turn < reach.size and 0 <= from and to <= reach.size

  lane = lanes[turn] else return true
  lane < stop <= bound
    and (every other in from..to {
      if lanes[other] is some(its) and lane < its and turns_overlap(reach, turn, other) {
        stop <= its
      }
    })
    and (stop == bound or any other in from..to {
      lanes[other] is some(its) and its == stop and turns_overlap(reach, turn, other)
    })
}

// Says whether floor is the highest stop of the lower turns that this one overlaps, or else is 0.
pub spec fn is_floor(reach: [Size], lanes: [Size?], stops: [Size], turn: Int, floor: Int) -> Bool {
  require lanes.size == reach.size and stops.size == reach.size and 0 <= turn < reach.size

  lane = lanes[turn] else return true
  0 <= floor <= lane
    and (every other in 0..reach.size {
      if lanes[other] is some(its) and its < lane and turns_overlap(reach, turn, other) {
        stops[other] <= floor
      }
    })
    and (floor == 0 or any other in 0..reach.size {
      lanes[other] is not none and stops[other] == floor and turns_overlap(reach, turn, other)
    })
}

// Returns, for each turn that has a lane, the first higher lane that it can't widen into. That's
// the nearest one with an item that overlaps it, or else its width.
pub fn find_stops(reach: [Size], widths: [Size], lanes: [Size?]) -> List<Size> {
  proved require is_packed(reach, widths, lanes)
  claim result.size == lanes.size
  claim every turn in 0..lanes.size {
    is_stop(reach, lanes, turn, 0, lanes.size, widths[turn], result[turn])
  }

  stops = stop_at_earlier(reach, widths, lanes)
  stop_at_later(reach, stops, lanes)
}

// Returns, for each turn that has a lane, the lowest lane that it can widen into. That's the
// highest stop of the lower items that it overlaps, or else 0.
pub fn find_floors(reach: [Size], widths: [Size], lanes: [Size?], stops: [Size]) -> List<Size> {
  proved require is_packed(reach, widths, lanes) and stops.size == lanes.size
  proved require every turn in 0..lanes.size {
    is_stop(reach, lanes, turn, 0, lanes.size, widths[turn], stops[turn])
  }

  claim result.size == lanes.size
  claim every turn in 0..lanes.size { is_floor(reach, lanes, stops, turn, result[turn]) }

  // This is the search for stops again, with the lanes numbered from the other side. Each turn
  // stands in the last lane of its room, since that's the one that a higher item runs into.
  count = lane_count(widths)
  mirrored = List.filled_by(lanes.size, turn => lanes[turn].map(_ => Size(count - stops[turn])))
  find_stops(reach, List.filled(lanes.size, count), mirrored).map(stop => Size(count - stop))
}

// Lowers each turn's bound to the nearest lane that holds an earlier turn that it overlaps.
fn stop_at_earlier(reach: [Size], bounds: [Size], lanes: [Size?]) -> List<Size> {
  proved require is_packed(reach, bounds, lanes)
  claim result.size == lanes.size
  claim every turn in 0..lanes.size {
    is_stop(reach, lanes, turn, 0, turn, bounds[turn], result[turn])
  }

  var stops = copy bounds

  // For each lane, the reach of the last turn in it so far.
  var reaches = MaxTree.filled(lane_count(bounds), 0)
  for turn, placed in lanes {
    invariant every done in 0..turn {
      if lanes[done] is some(its) { reach[done] <= reaches.values()[its] }
    }

    invariant every at in 0..reaches.size {
      reaches.values()[at] == 0 or any done in 0..turn {
        lanes[done] is some(its) and its == at and reach[done] == reaches.values()[at]
      }
    }

    lane = placed else continue
    stops[turn] = reaches.first_at_least(lane + 1, bounds[turn], turn + 1) else bounds[turn]
    reaches.set(lane, reach[turn])
  }

  stops
}

// Lowers each turn's bound to the nearest lane that holds a later turn that it overlaps.
fn stop_at_later(reach: [Size], bounds: [Size], lanes: [Size?]) -> List<Size> {
  proved require is_packed(reach, bounds, lanes)
  claim result.size == lanes.size
  claim every turn in 0..lanes.size {
    is_stop(reach, lanes, turn, turn + 1, lanes.size, bounds[turn], result[turn])
  }

  var stops = copy bounds

  // For each lane, the next turn in it. They're negated, since the tree looks for large numbers.
  var next_turns = MaxTree.filled(lane_count(bounds), -lanes.size)
  for turn, placed in reverse lanes {
    invariant every done in turn..lanes.size {
      if lanes[done] is some(its) { -done <= next_turns.values()[its] }
    }

    invariant every at in 0..next_turns.size {
      next_turns.values()[at] == -lanes.size or any done in turn..lanes.size {
        lanes[done] is some(its) and its == at and -done == next_turns.values()[at]
      }
    }

    lane = placed else continue
    last_overlapped = reach[turn] - 1
    stops[turn] =
      next_turns.first_at_least(lane + 1, bounds[turn], -last_overlapped) else bounds[turn]
    next_turns.set(lane, -turn)
  }

  stops
}

fn lane_count(bounds: [Size]) -> Size { bounds.max() else 0 }
