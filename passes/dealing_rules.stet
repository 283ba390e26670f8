// The terms that dealing's claims use.

part of dealing

pub spec fn Turns.is_valid(self) -> Bool {
  is_batched(@reach, @batch_ends)
    and @widths.size == @reach.size
    and @old_lanes.size == @reach.size
    and every turn in 0..@reach.size {
      if @old_lanes[turn] is some(lane) { lane < @widths[turn] }
    }
}

// Says whether another turn is in this lane when this one starts, and got there first: by having
// an earlier turn, or by keeping its old lane.
pub spec fn Turns.is_taken(self, lanes: [Size?], turn: Int, lane: Int) -> Bool {
  require @is_valid() and lanes.size == @reach.size and 0 <= turn < lanes.size

  any other in 0..@batch_ends[turn] {
    other != turn
      and lanes[other] is some(its)
      and its == lane
      and turn < @reach[other]
      and (other < turn or @old_lanes[other] == lanes[other])
  }
}

pub spec fn Turns.got_any_free_lane(self, lanes: [Size?], turn: Int) -> Bool {
  require @is_valid() and lanes.size == @reach.size and 0 <= turn < lanes.size

  lanes[turn] is not none or every lane in 0..@widths[turn] { @is_taken(lanes, turn, lane) }
}

// Returns the first turn, from this one on, that had the lane last time, or else the count of
// turns.
pub spec fn next_return(old_lanes: [Size?], lane: Int, from: Int) -> Int {
  opaque

  require 0 <= from <= old_lanes.size
  decreases old_lanes.size - from
  claim from <= result <= old_lanes.size
  claim result == old_lanes.size or (old_lanes[result] is some(its) and its == lane)
  claim every turn in from..result { not (old_lanes[turn] is some(its) and its == lane) }

  if from == old_lanes.size or (old_lanes[from] is some(its) and its == lane) { return from }
  next_return(old_lanes, lane, from + 1)
}

// Returns how far this turn gets in the lane, before it ends or a later batch comes back to it.
pub spec fn Turns.run_in(self, turn: Int, lane: Int) -> Int {
  require @is_valid() and 0 <= turn < @reach.size

  min(next_return(@old_lanes, lane, @batch_ends[turn]), @reach[turn])
}

// Unless a turn kept its old lane, each one that would let it run longer was taken, and so was each
// lower one that's as good.
pub spec fn Turns.got_best_lane(self, lanes: [Size?], turn: Int) -> Bool {
  require @is_valid() and lanes.size == @reach.size and 0 <= turn < lanes.size

  chosen = lanes[turn] else return true
  @old_lanes[turn] == chosen or every lane in 0..@widths[turn] {
    if @run_in(turn, lane) > @run_in(turn, chosen)
        or (@run_in(turn, lane) == @run_in(turn, chosen) and lane < chosen) {
      @is_taken(lanes, turn, lane)
    }
  }
}

// A turn only loses its old lane to one that's from an earlier batch, or that had the lane too.
pub spec fn Turns.had_first_pick(self, lanes: [Size?], turn: Int) -> Bool {
  require @is_valid() and lanes.size == @reach.size and 0 <= turn < lanes.size

  lane = @old_lanes[turn] else return true
  lanes[turn] == lane or any other in 0..turn {
    lanes[other] == lane
      and turn < @reach[other]
      and (@batch_ends[other] <= turn or @old_lanes[other] == lane)
  }
}

// Says whether each lane is below its turn's bound, and no two turns in a lane overlap.
pub spec fn is_packed(reach: [Size], bounds: [Size], lanes: [Size?]) -> Bool {
  is_reach(reach)
    and bounds.size == reach.size
    and lanes.size == reach.size
    and (every turn in 0..lanes.size {
      if lanes[turn] is some(lane) { lane < bounds[turn] }
    })
    and every b in 0..lanes.size {
      every a in 0..b {
        if lanes[a] is not none and lanes[a] == lanes[b] { reach[a] <= b }
      }
    }
}

pub spec fn Turns.is_dealt(self, lanes: [Size?]) -> Bool {
  @is_valid()
    and is_packed(@reach, @widths, lanes)
    and (every turn in 0..lanes.size { @had_first_pick(lanes, turn) })
    and every turn in 0..lanes.size { @got_any_free_lane(lanes, turn) }
}

// Says whether the only change is that some turns in from..to were given their first lane.
spec fn only_fills(before: [Size?], after: [Size?], from: Int, to: Int) -> Bool {
  before.size == after.size and every turn in 0..after.size {
    after[turn] == before[turn] or (before[turn] is none and from <= turn < to)
  }
}

// Says whether each lane's list is the turns, from this one on, that had it last time, in reverse.
spec fn lists_returns(returning: [List<Size>], old_lanes: [Size?], from: Int) -> Bool {
  0 <= from <= old_lanes.size
    and (every turn in from..old_lanes.size {
      if old_lanes[turn] is some(lane) { lane < returning.size and returning[lane].has(turn) }
    })
    and every lane, list in returning {
      (every turn in list { from <= turn < old_lanes.size and old_lanes[turn] == lane })
        and every b in 0..list.size {
          every a in 0..b { list[b] < list[a] }
        }
    }
}

proof fn soonest_is_last(returning: [List<Size>], old_lanes: [Size?], from: Int) {
  require lists_returns(returning, old_lanes, from)
  claim every lane in 0..returning.size {
    (returning[lane].last() else old_lanes.size) == next_return(old_lanes, lane, from)
  }
}

spec fn Board.soonest(self, lane: Int) -> Int {
  require 0 <= lane < @returning.size

  @returning[lane].last() else @turn_count
}

spec fn Board.is_held(self, lane: Int) -> Bool {
  any hold in @holds.items() { hold.lane == lane }
}

spec fn Board.is_valid(self) -> Bool {
  @returning.size == @free_until.size
    and is_heap(@holds.items(), ends_sooner)
    and @holds.items().all_distinct(hold => hold.lane)
    and (every hold in @holds.items() { hold.lane < @free_until.size })
    and every lane in 0..@free_until.size {
      @free_until.values()[lane] == if @is_held(lane) { taken } else { @soonest(lane) }
    }
}

// Says whether each hold is a turn's, and each turn that's still running at `first` has its hold.
spec fn Board.tracks(self, turns: Turns, lanes: [Size?], first: Int) -> Bool {
  @is_valid()
    and @turn_count == lanes.size
    and is_packed(turns.reach, turns.widths, lanes)
    and (every width in turns.widths { width <= @free_until.size })
    and (every turn in 0..lanes.size {
      if lanes[turn] is some(lane) and first < turns.reach[turn] {
        @holds.items().has(Hold { until: turns.reach[turn], lane })
      }
    })
    and every hold in @holds.items() {
      any turn in 0..lanes.size { lanes[turn] == hold.lane and turns.reach[turn] == hold.until }
    }
}

// Says whether the board is up to date for the batch that starts at `first`.
spec fn Board.is_at(self, turns: Turns, lanes: [Size?], first: Int) -> Bool {
  require turns.is_valid() and 0 <= first < turns.reach.size

  @tracks(turns, lanes, first)
    and (every hold in @holds.items() { first < hold.until })
    and every turn in turns.batch_ends[first]..lanes.size { lanes[turn] is none }
}
