// The terms that dealing's claims use.

part of dealing

pub spec fn Turns.is_valid(self) -> Bool {
  is_batched(@reach, @batch_ends)
    and @widths.size == @reach.size
    and @old_lanes.size == @reach.size
    and every turn in 0..@reach.size {
      if @old_lanes[turn] is some(lane) { lane < @widths[turn] }
    }
}

// Says whether another turn is in this lane when this one starts.
pub spec fn Turns.is_taken(self, lanes: [Size?], turn: Int, lane: Int) -> Bool {
  require @is_valid() and lanes.size == @reach.size and 0 <= turn < lanes.size

  any other in 0..@batch_ends[turn] {
    other != turn and lanes[other] is some(its) and its == lane and turn < @reach[other]
  }
}

pub spec fn Turns.got_any_free_lane(self, lanes: [Size?], turn: Int) -> Bool {
  require @is_valid() and lanes.size == @reach.size and 0 <= turn < lanes.size

  lanes[turn] is not none or every lane in 0..@widths[turn] { @is_taken(lanes, turn, lane) }
}

// A turn only loses its old lane to one that's from an earlier batch, or that had the lane too.
pub spec fn Turns.had_first_pick(self, lanes: [Size?], turn: Int) -> Bool {
  require @is_valid() and lanes.size == @reach.size and 0 <= turn < lanes.size

  lane = @old_lanes[turn] else return true
  lanes[turn] == lane or any other in 0..turn {
    lanes[other] == lane
      and turn < @reach[other]
      and (@batch_ends[other] <= turn or @old_lanes[other] == lane)
  }
}

// Says whether each lane is below its turn's bound, and no two turns in a lane overlap.
pub spec fn is_packed(reach: [Size], bounds: [Size], lanes: [Size?]) -> Bool {
  is_reach(reach)
    and bounds.size == reach.size
    and lanes.size == reach.size
    and (every turn in 0..lanes.size {
      if lanes[turn] is some(lane) { lane < bounds[turn] }
    })
    and every b in 0..lanes.size {
      every a in 0..b {
        if lanes[a] is not none and lanes[a] == lanes[b] { reach[a] <= b }
      }
    }
}

pub spec fn Turns.is_dealt(self, lanes: [Size?]) -> Bool {
  @is_valid()
    and is_packed(@reach, @widths, lanes)
    and (every turn in 0..lanes.size { @had_first_pick(lanes, turn) })
    and every turn in 0..lanes.size { @got_any_free_lane(lanes, turn) }
}

// Says whether the only change is that some turns in from..to were given their first lane.
spec fn only_fills(before: [Size?], after: [Size?], from: Int, to: Int) -> Bool {
  before.size == after.size and every turn in 0..after.size {
    after[turn] == before[turn] or (before[turn] is none and from <= turn < to)
  }
}

spec fn Board.is_held(self, lane: Int) -> Bool {
  any hold in @holds.items() { hold.lane == lane }
}

spec fn Board.is_valid(self) -> Bool {
  @returning.size == @free_until.size
    and is_heap(@holds.items(), ends_sooner)
    and @holds.items().all_distinct(hold => hold.lane)
    and (every hold in @holds.items() { hold.lane < @free_until.size })
    and every lane in 0..@free_until.size {
      @free_until.values()[lane] >= taken
        and (@free_until.values()[lane] == taken) == @is_held(lane)
    }
}

// Says whether each hold is a turn's, and each turn that's still running at `first` has its hold.
spec fn Board.tracks(self, turns: Turns, lanes: [Size?], first: Int) -> Bool {
  @is_valid()
    and is_packed(turns.reach, turns.widths, lanes)
    and (every width in turns.widths { width <= @free_until.size })
    and (every turn in 0..lanes.size {
      if lanes[turn] is some(lane) and first < turns.reach[turn] {
        @holds.items().has(Hold { until: turns.reach[turn], lane })
      }
    })
    and every hold in @holds.items() {
      any turn in 0..lanes.size { lanes[turn] == hold.lane and turns.reach[turn] == hold.until }
    }
}

// Says whether the board is up to date for the batch that starts at `first`.
spec fn Board.is_at(self, turns: Turns, lanes: [Size?], first: Int) -> Bool {
  require turns.is_valid() and 0 <= first < turns.reach.size

  @tracks(turns, lanes, first)
    and (every hold in @holds.items() { first < hold.until })
    and every turn in turns.batch_ends[first]..lanes.size { lanes[turn] is none }
}
