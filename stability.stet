// What's proved about one layout and the next. The proofs are in proofs/stability/.

part of spanlanes

// Says whether next begins with the same spans as items.
pub spec fn has_same_spans(items: [Item], next: [Item]) -> Bool {
  items.size <= next.size and every index in 0..items.size {
    next[index].start == items[index].start and next[index].end == items[index].end
  }
}

// Says whether next begins with the same spans and priorities, each with its lane in the layout as
// its old lane, or with none if it overflowed.
pub spec fn passes_back(items: [Item], layout: Layout, next: [Item]) -> Bool {
  has_same_spans(items, next) and every index in 0..items.size {
    next[index].old_lane == lane_in(layout, index) and next[index].priority == items[index].priority
  }
}

// Passing a layout's lanes back in changes no item's lane, room, room below or width, or whether it
// overflows.
pub proof fn redrawing_moves_nothing(items: [Item], next: [Item], gap: Int, max_lanes: Int?) {
  claim if arrange(items, gap, max_lanes) returns before
      and passes_back(items, before, next)
      and next.size == items.size
      and arrange(next, gap, max_lanes) returns after {
    after.placements == before.placements
  }

  if arrange(items, gap, max_lanes) returns before
      and passes_back(items, before, next)
      and next.size == items.size
      and arrange(next, gap, max_lanes) returns after {
    same_placements(Redraw { items, next, gap, max_lanes, before, after })
  }
}

// Says whether no item that was placed in this lane overlaps the new one.
pub spec fn is_clear(items: [Item], gap: Int, layout: Layout, new: Item, lane: Int) -> Bool {
  every index in 0..items.size {
    if lane_in(layout, index) == lane { not overlap(items[index], new, gap) }
  }
}

// Says whether a lane of the new item's cluster, which may have grown, is clear all along it.
pub spec fn has_clear_lane(
  items: [Item],
  next: [Item],
  gap: Int,
  before: Layout,
  after: Layout,
) -> Bool {
  require next.size == items.size + 1 and is_well_formed(next, after)

  any lane in 0..after.clusters[after.cluster_of[items.size]].width {
    is_clear(items, gap, before, next[items.size], lane)
  }
}

// Says whether there's a limit, and the new item outranks one in its cluster: it has a strictly
// higher priority. Unlike ranks_before, that never breaks a tie.
pub spec fn outranks_another(next: [Item], max_lanes: Int?, after: Layout, new: Int) -> Bool {
  require is_well_formed(next, after) and 0 <= new < next.size

  max_lanes is not none and any other in 0..next.size {
    after.cluster_of[other] == after.cluster_of[new] and next[other].priority < next[new].priority
  }
}

// If the new item has a clear lane, it's placed, and every other item has the same lane as before
// or still overflows. If it hasn't, only items of its own cluster can move, and only those that
// start after it unless it outranks another. None that outranks it is hidden or shown because of
// it.
pub spec fn disturbs_little(
  items: [Item],
  next: [Item],
  gap: Int,
  max_lanes: Int?,
  before: Layout,
  after: Layout,
) -> Bool {
  require next.size == items.size + 1 and is_well_formed(next, after)

  new = items.size
  if has_clear_lane(items, next, gap, before, after) {
    lane_in(after, new) is not none
      and every index in 0..items.size { lane_in(after, index) == lane_in(before, index) }
  } else {
    every index in 0..items.size {
      if after.cluster_of[index] != after.cluster_of[new]
          or (items[index].start <= next[new].start
            and not outranks_another(next, max_lanes, after, new)) {
        lane_in(after, index) == lane_in(before, index)
      } else if items[index].priority > next[new].priority {
        (lane_in(after, index) is none) == (lane_in(before, index) is none)
      }
    }
  }
}

// Passing the lanes back in, with one new item at the end, doesn't reshuffle the others.
pub proof fn adding_disturbs_little(items: [Item], next: [Item], gap: Int, max_lanes: Int?) {
  claim if arrange(items, gap, max_lanes) returns before
      and passes_back(items, before, next)
      and next.size == items.size + 1
      and next[items.size].old_lane is none
      and arrange(next, gap, max_lanes) returns after {
    disturbs_little(items, next, gap, max_lanes, before, after)
  }

  if arrange(items, gap, max_lanes) returns before
      and passes_back(items, before, next)
      and next.size == items.size + 1
      and next[items.size].old_lane is none
      and arrange(next, gap, max_lanes) returns after {
    little_is_disturbed(Redraw { items, next, gap, max_lanes, before, after })
  }
}
