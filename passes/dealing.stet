// Gives each turn a lane.

import ./max_tree { MaxTree }

// The value in Board.free_until of a lane that's taken. It's less than any turn.
const taken = -1

type Hold { until: Size, lane: Size }

// The lanes, as they are at one turn.
type Board {
  turn_count: Size,
  // For each lane, the turns still to come that had it last time, with the soonest at the end.
  returning: List<List<Size>>,
  // For each free lane, the soonest of those turns, or turn_count if there are none.
  free_until: MaxTree,
  holds: Heap<Hold>,  // One for each lane that's taken.
}

// Returns each turn's lane, which is below its width, or none if all of those lanes were taken.
// Turns are in order of their starts, so a lane that's free at an item's turn is free all along it.
// old_lanes has only those that are below their turn's width.
pub fn deal(reach: [Size], widths: [Size], old_lanes: [Size?]) -> List<Size?> {
  var lanes = List<Size?>(), board = Board(widths.max() else 0, old_lanes)
  for turn, until in reach {
    board.release_ended(turn)
    if old_lanes[turn] is some(lane) { board.stop_saving(lane) }
    chosen = board.choose(old_lanes[turn], widths[turn], until)
    if chosen is some(lane) { board.hold(lane, until) }
    lanes.push(chosen)
  }

  lanes
}

fn Board.new(lane_count: Size, old_lanes: [Size?]) -> Board {
  var returning = List.filled(lane_count, List<Size>())
  for turn, old_lane in reverse old_lanes {
    if old_lane is some(lane) { returning[lane].push(turn) }
  }

  turn_count = old_lanes.size
  var board = Board {
    turn_count,
    returning,
    free_until: MaxTree.filled(lane_count, taken),
    holds: Heap(),
  }

  for lane in 0..lane_count { board.mark_free(lane) }
  board
}

fn Board.is_free(self, lane: Size) -> Bool { @free_until.get(lane) != taken }

fn Board.mark_free(edit self, lane: Size) {
  @free_until.set(lane, @returning[lane].last() else @turn_count)
}

fn Board.release_ended(edit self, turn: Size) {
  while @holds.peek() is some(hold) and hold.until <= turn {
    @mark_free(hold.lane)
    @holds.pop(ends_sooner)
  }
}

// Notes that the turn has come for the soonest item that had this lane.
fn Board.stop_saving(edit self, lane: Size) {
  _ = @returning[lane].pop()
  if @is_free(lane) { @mark_free(lane) }
}

// Returns the old lane if it's free. Otherwise it returns the lowest free lane that nothing comes
// back to before `until`, so that one new item doesn't shift all those after it. If something comes
// back to every free lane, it returns the one where that happens last.
fn Board.choose(self, old_lane: Size?, width: Size, until: Size) -> Size? {
  if old_lane is some(lane) and @is_free(lane) { return lane }

  longest = try @free_until.largest(width)
  if longest == taken { none } else { @free_until.first_at_least(0, width, min(longest, until)) }
}

fn Board.hold(edit self, lane: Size, until: Size) {
  @free_until.set(lane, taken)
  @holds.push(Hold { until, lane }, ends_sooner)
}

fn ends_sooner(a: Hold, b: Hold) -> Bool { a.until < b.until }
