// Gives each turn a lane.

import ./max_tree { MaxTree }
import ./sweep { is_reach }

// The value in Board.free_until of a lane that's taken. It's less than any turn.
const taken = -1

type Hold { until: Size, lane: Size }

// The lanes, as they are at one turn.
type Board {
  turn_count: Size,
  // For each lane, the turns still to come that had it last time, with the soonest at the end.
  returning: List<List<Size>>,
  // For each free lane, the soonest of those turns, or turn_count if there are none.
  free_until: MaxTree,
  holds: Heap<Hold>,  // One for each lane that's taken.
}

// Says whether an earlier turn is still in this lane.
pub spec fn is_taken(reach: [Size], lanes: [Size?], turn: Int, lane: Int) -> Bool {
  require turn <= lanes.size <= reach.size

  any earlier in 0..turn {
    lanes[earlier] is some(its) and its == lane and turn < reach[earlier]
  }
}

// Says whether the first lanes.size turns were dealt by the rules.
pub spec fn is_dealt(reach: [Size], widths: [Size], old_lanes: [Size?], lanes: [Size?]) -> Bool {
  lanes.size <= reach.size
    and widths.size == reach.size
    and old_lanes.size == reach.size
    and (every turn in 0..lanes.size {
      if lanes[turn] is some(lane) {
        lane < widths[turn] and not is_taken(reach, lanes, turn, lane)
      }
    })
    and (every turn in 0..lanes.size {
      if lanes[turn] is none {
        every lane in 0..widths[turn] { is_taken(reach, lanes, turn, lane) }
      }
    })
    and every turn in 0..lanes.size {
      if old_lanes[turn] is some(lane) { lanes[turn] == lane or is_taken(reach, lanes, turn, lane) }
    }
}

// Returns each turn's lane, which is below its width, or none if all of those lanes were taken.
// Turns are in order of their starts, so a lane that's free at an item's turn is free all along it.
// old_lanes has only those that are below their turn's width.
pub fn deal(reach: [Size], widths: [Size], old_lanes: [Size?]) -> List<Size?> {
  proved require is_reach(reach) and widths.size == reach.size and old_lanes.size == reach.size
  proved require every turn in 0..reach.size {
    if old_lanes[turn] is some(lane) { lane < widths[turn] }
  }

  claim result.size == reach.size and is_dealt(reach, widths, old_lanes, result)

  var lanes = List<Size?>(), board = Board(widths.max() else 0, old_lanes)
  for turn, until in reach {
    invariant lanes.size == turn and is_dealt(reach, widths, old_lanes, lanes)
    invariant every earlier in 0..turn {
      if lanes[earlier] is some(lane) and turn < reach[earlier] {
        board.holds.items().has(Hold { until: reach[earlier], lane })
      }
    }

    invariant every hold in board.holds.items() {
      any earlier in 0..turn { lanes[earlier] == hold.lane and reach[earlier] == hold.until }
    }

    board.release_ended(turn)
    if old_lanes[turn] is some(lane) { board.stop_saving(lane) }
    prove every lane in 0..widths[turn] {
      board.is_held(lane) == is_taken(reach, lanes, turn, lane)
    }

    chosen = board.choose(old_lanes[turn], widths[turn], until)
    if chosen is some(lane) { board.hold(lane, until) }
    lanes.push(chosen)
  }

  lanes
}

spec fn Board.is_held(self, lane: Int) -> Bool {
  any hold in @holds.items() { hold.lane == lane }
}

spec fn Board.is_valid(self) -> Bool {
  @returning.size == @free_until.size
    and is_heap(@holds.items(), ends_sooner)
    and @holds.items().all_distinct(hold => hold.lane)
    and (every hold in @holds.items() { hold.lane < @free_until.size })
    and every lane in 0..@free_until.size {
      @free_until.values()[lane] >= taken
        and (@free_until.values()[lane] == taken) == @is_held(lane)
    }
}

fn Board.new(lane_count: Size, old_lanes: [Size?]) -> Board {
  proved require every old_lane in old_lanes {
    if old_lane is some(lane) { lane < lane_count }
  }

  claim result.is_valid() and result.holds.size == 0 and result.free_until.size == lane_count

  var returning = List.filled(lane_count, List<Size>())
  for turn, old_lane in reverse old_lanes {
    if old_lane is some(lane) { returning[lane].push(turn) }
  }

  turn_count = old_lanes.size
  var board = Board {
    turn_count,
    returning,
    free_until: MaxTree.filled(lane_count, taken),
    holds: Heap(),
  }

  for lane in 0..lane_count {
    invariant every done in 0..lane { board.free_until.values()[done] >= 0 }

    board.mark_free(lane)
  }

  board
}

fn Board.is_free(self, lane: Size) -> Bool { @free_until.get(lane) != taken }

fn Board.mark_free(edit self, lane: Size) {
  @free_until.set(lane, @returning[lane].last() else @turn_count)
}

fn Board.release_ended(edit self, turn: Size) {
  proved require @is_valid()
  claim @is_valid() and @free_until.size == old @free_until.size
  claim every hold in @holds.items() { hold.until > turn and (old @holds).items().has(hold) }
  claim every hold in (old @holds).items() { hold.until <= turn or @holds.items().has(hold) }

  while @holds.peek() is some(hold) and hold.until <= turn {
    invariant @is_valid() and @free_until.size == old @free_until.size
    invariant every kept in @holds.items() { (old @holds).items().has(kept) }
    invariant every first in (old @holds).items() {
      first.until <= turn or @holds.items().has(first)
    }

    decreases @holds.size

    @mark_free(hold.lane)
    @holds.pop(ends_sooner)
  }
}

// Notes that the turn has come for the soonest item that had this lane.
fn Board.stop_saving(edit self, lane: Size) {
  proved require @is_valid() and lane < @free_until.size
  claim @is_valid() and @free_until.size == old @free_until.size and identical(@holds, old @holds)

  _ = @returning[lane].pop()
  if @is_free(lane) { @mark_free(lane) }
}

// Returns the old lane if it's free. Otherwise it returns the lowest free lane that nothing comes
// back to before `until`, so that one new item doesn't shift all those after it. If something comes
// back to every free lane, it returns the one where that happens last.
fn Board.choose(self, old_lane: Size?, width: Size, until: Size) -> Size? {
  proved require @is_valid() and width <= @free_until.size
  proved require if old_lane is some(lane) { lane < width }
  claim if result is some(lane) { lane < width and not @is_held(lane) }
  claim if result is none {
    every lane in 0..width { @is_held(lane) }
  }

  claim if old_lane is some(lane) { result == lane or @is_held(lane) }

  if old_lane is some(lane) and @is_free(lane) { return lane }

  longest = try @free_until.largest(width)
  if longest == taken { none } else { @free_until.first_at_least(0, width, min(longest, until)) }
}

fn Board.hold(edit self, lane: Size, until: Size) {
  proved require @is_valid() and lane < @free_until.size and not @is_held(lane)
  claim @is_valid() and @free_until.size == old @free_until.size
  claim is_permutation(@holds.items(), (old @holds).items() + [Hold { until, lane }])

  @free_until.set(lane, taken)
  @holds.push(Hold { until, lane }, ends_sooner)
}

fn ends_sooner(a: Hold, b: Hold) -> Bool { a.until < b.until }
