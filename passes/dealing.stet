// Gives each turn a lane.

part dealing_rules

import ../spanlanes { Cluster }
import ./max_tree { MaxTree }
import ./sweep { Item, is_batched, is_reach }

// The value in Board.free_until of a lane that's taken. It's less than any turn.
const taken = -1

// What dealing needs to know about each turn.
pub data Turns {
  reach: [Size],
  batch_ends: [Size],
  widths: [Size],
  old_lanes: [Size?],  // None unless it's below the turn's width.
}

type Hold { until: Size, lane: Size }

// The lanes, as they are at one turn.
type Board {
  turn_count: Size,
  // For each lane, the turns still to come that had it last time, with the soonest at the end.
  returning: List<List<Size>>,
  // For each free lane, the soonest of those turns, or turn_count if there are none.
  free_until: MaxTree,
  holds: Heap<Hold>,  // One for each lane that's taken.
}

// Returns how many lanes each turn can choose from. One that's left out has none, so it overflows,
// and has no old lane to save.
pub inline fn widths_by_turn(
  cluster_of: [Size],
  clusters: [Cluster],
  left_out: [Bool],
) -> List<Size> {
  List.filled_by(cluster_of.size, turn => {
    if left_out[turn] { Size(0) } else { clusters[cluster_of[turn]].width }
  })
}

// Returns each turn's old lane, if that's one that it can choose from.
pub inline fn old_lanes_by_turn(items: [Item], order: [Size], widths: [Size]) -> List<Size?> {
  List.filled_by(order.size, turn => old_lane_within(items[order[turn]], widths[turn]))
}

fn old_lane_within(item: Item, width: Size) -> Size? {
  if item.old_lane is some(lane) and 0 <= lane < width { lane } else { none }
}

// Returns each turn's lane, which is below its width, or none if all of those lanes were taken.
// Turns are in order of their starts, so a lane that's free at an item's turn is free all along it.
pub fn deal(turns: Turns) -> List<Size?> {
  proved require turns.is_valid()
  claim turns.is_dealt(result)
  claim every turn in 0..result.size { turns.got_best_lane(result, turn) }

  count = turns.reach.size
  var lanes = List<Size?>.filled(count, none), first = 0
  var board = Board(turns.widths.max() else 0, turns.old_lanes)
  while first < count {
    invariant 0 <= first <= count and board.tracks(turns, lanes, first)
    invariant every turn in 0..first { turns.batch_ends[turn] <= first }  // first starts a batch.
    invariant every turn in first..count { lanes[turn] is none }
    invariant every turn in 0..first { turns.had_first_pick(lanes, turn) }
    invariant every turn in 0..first { turns.got_any_free_lane(lanes, turn) }
    invariant every turn in 0..first { turns.got_best_lane(lanes, turn) }  // Choices are final.
    invariant lists_returns(board.returning, turns.old_lanes, first)  // Just those still to come.
    decreases count - first

    // A whole batch takes back its old lanes before any of it chooses another, which could be one
    // of those.
    board.release_ended(first)
    board.give_old_lanes(turns, edit lanes, first)
    board.give_other_lanes(turns, edit lanes, first)
    first = turns.batch_ends[first]
  }

  lanes
}

// Gives each turn in the batch that starts at `first` its old lane, if that's free.
fn Board.give_old_lanes(edit self, turns: Turns, edit lanes: [Size?], first: Size) {
  proved require turns.is_valid() and first < turns.reach.size and @is_at(turns, lanes, first)
  proved require every turn in 0..first { turns.batch_ends[turn] <= first }
  proved require every turn in first..lanes.size { lanes[turn] is none }
  proved require lists_returns(@returning, turns.old_lanes, first)
  claim lists_returns(@returning, turns.old_lanes, turns.batch_ends[first])
  claim every turn in first..lanes.size {
    lanes[turn] is none or lanes[turn] == turns.old_lanes[turn]
  }

  claim @is_at(turns, lanes, first) and only_fills(old lanes, lanes, first, turns.batch_ends[first])
  claim every turn in first..turns.batch_ends[first] { turns.had_first_pick(lanes, turn) }

  for turn in first..turns.batch_ends[first] {
    invariant @is_at(turns, lanes, first) and only_fills(old lanes, lanes, first, turn)
    invariant lists_returns(@returning, turns.old_lanes, turn)

    lane = turns.old_lanes[turn] else continue
    @stop_saving(lane)
    if @is_free(lane) {
      @hold(lane, turns.reach[turn])
      lanes[turn] = lane
    }
  }
}

// Gives the rest of that batch the lanes that are left.
fn Board.give_other_lanes(edit self, turns: Turns, edit lanes: [Size?], first: Size) {
  proved require turns.is_valid() and first < turns.reach.size and @is_at(turns, lanes, first)
  proved require lists_returns(@returning, turns.old_lanes, turns.batch_ends[first])
  proved require every turn in first..lanes.size {
    lanes[turn] is none or lanes[turn] == turns.old_lanes[turn]
  }

  claim identical(@returning, old @returning)
  claim @is_at(turns, lanes, first) and only_fills(old lanes, lanes, first, turns.batch_ends[first])
  claim every turn in first..turns.batch_ends[first] { turns.got_any_free_lane(lanes, turn) }
  claim every turn in first..turns.batch_ends[first] { turns.got_best_lane(lanes, turn) }

  for turn in first..turns.batch_ends[first] {
    invariant @is_at(turns, lanes, first) and only_fills(old lanes, lanes, first, turn)
    invariant every done in first..turn { turns.got_any_free_lane(lanes, done) }
    invariant every done in first..turn { turns.got_best_lane(lanes, done) }

    proof soonest_is_last(@returning, turns.old_lanes, turns.batch_ends[first])
    if lanes[turn] is not none { continue }
    lane = @choose(turns.widths[turn], turns.reach[turn]) else continue
    @hold(lane, turns.reach[turn])
    lanes[turn] = lane
  }
}

fn Board.new(lane_count: Size, old_lanes: [Size?]) -> Board {
  proved require every old_lane in old_lanes {
    if old_lane is some(lane) { lane < lane_count }
  }

  claim result.is_valid() and result.holds.size == 0 and result.free_until.size == lane_count
  claim result.turn_count == old_lanes.size and lists_returns(result.returning, old_lanes, 0)

  var returning = List.filled(lane_count, List<Size>())
  for turn, old_lane in reverse old_lanes {
    if old_lane is some(lane) { returning[lane].push(turn) }
  }

  turn_count = old_lanes.size
  var board = Board {
    turn_count,
    returning,
    free_until: MaxTree.filled(lane_count, taken),
    holds: Heap(),
  }

  for lane in 0..lane_count {
    invariant every done in 0..lane { board.free_until.values()[done] == board.soonest(done) }

    board.mark_free(lane)
  }

  board
}

fn Board.is_free(self, lane: Size) -> Bool { @free_until.get(lane) != taken }

fn Board.mark_free(edit self, lane: Size) {
  @free_until.set(lane, @returning[lane].last() else @turn_count)
}

fn Board.release_ended(edit self, turn: Size) {
  proved require @is_valid()
  claim @is_valid() and @free_until.size == old @free_until.size
  claim every hold in @holds.items() { hold.until > turn and (old @holds).items().has(hold) }
  claim every hold in (old @holds).items() { hold.until <= turn or @holds.items().has(hold) }

  while @holds.peek() is some(hold) and hold.until <= turn {
    invariant @is_valid() and @free_until.size == old @free_until.size
    invariant every kept in @holds.items() { (old @holds).items().has(kept) }
    invariant every first in (old @holds).items() {
      first.until <= turn or @holds.items().has(first)
    }

    decreases @holds.size

    @mark_free(hold.lane)
    @holds.pop(ends_sooner)
  }
}

// Notes that the turn has come for the soonest item that had this lane.
fn Board.stop_saving(edit self, lane: Size) {
  proved require @is_valid() and lane < @free_until.size
  claim @is_valid() and @free_until.size == old @free_until.size and identical(@holds, old @holds)
  spec list = old @returning[lane]
  claim @returning == (old @returning).with_item_at(lane, list[..max(list.size - 1, 0)])

  _ = @returning[lane].pop()
  if @is_free(lane) { @mark_free(lane) }
}

// Returns the lowest free lane that nothing comes back to before `until`, so that one new item
// doesn't shift all those after it. If something comes back to every free lane, it returns the one
// where that happens last.
fn Board.choose(self, width: Size, until: Size) -> Size? {
  proved require @is_valid() and width <= @free_until.size
  claim if result is some(lane) { lane < width and not @is_held(lane) }
  claim if result is some(chosen) {
    every lane in 0..width {
      if min(@soonest(lane), until) > min(@soonest(chosen), until)
          or (min(@soonest(lane), until) == min(@soonest(chosen), until) and lane < chosen) {
        @is_held(lane)
      }
    }
  }

  claim if result is none {
    every lane in 0..width { @is_held(lane) }
  }

  longest = try @free_until.largest(width)
  if longest == taken { none } else { @free_until.first_at_least(0, width, min(longest, until)) }
}

fn Board.hold(edit self, lane: Size, until: Size) {
  proved require @is_valid() and lane < @free_until.size and not @is_held(lane)
  claim @is_valid() and @free_until.size == old @free_until.size
  claim is_permutation(@holds.items(), (old @holds).items() + [Hold { until, lane }])

  @free_until.set(lane, taken)
  @holds.push(Hold { until, lane }, ends_sooner)
}

fn ends_sooner(a: Hold, b: Hold) -> Bool { a.until < b.until }
