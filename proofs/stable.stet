// Shows that items stay where they were. This uses only the rules that arrange claims, and nothing
// about how it works.

part of spanlanes

spec fn follows_rules(items: [Item], gap: Int, max_lanes: Int?, layout: Layout) -> Bool {
  is_well_formed(items, layout)
    and has_no_collision(items, gap, layout)
    and widens_fully(items, gap, layout)
    and widens_fully_below(items, gap, layout)
    and keeps_old_lanes(items, gap, max_lanes, layout)
    and picks_best_lanes(items, gap, max_lanes, layout)
    and clusters_are_linked(items, gap, layout)
    and clusters_span_items(items, layout)
    and needs_are_exact(items, gap, layout)
    and widths_are_least(max_lanes, layout)
    and overflows_only_when_full(items, gap, max_lanes, layout)
}

// Two layouts: before is that of items, and after is that of next.
spec data Redraw {
  items: [Item],
  next: [Item],
  gap: Int,
  max_lanes: Int?,
  before: Layout,
  after: Layout,
}

spec fn Redraw.is_valid(self) -> Bool {
  has_same_spans(@items, @next)
    and follows_rules(@items, @gap, @max_lanes, @before)
    and follows_rules(@next, @gap, @max_lanes, @after)
}

// The chain of overlaps from an item back to the first of its cluster is still there afterward.
proof fn stays_linked(redraw: Redraw, first: Int, index: Int) {
  spec items = redraw.items
  spec before = redraw.before

  require redraw.is_valid(), 0 <= first < items.size, 0 <= index < items.size
  require before.cluster_of[first] == before.cluster_of[index]
  require items[first].start == before.clusters[before.cluster_of[index]].start
  decreases items[index].start - items[first].start

  claim redraw.after.cluster_of[first] == redraw.after.cluster_of[index]

  start = items[index].start
  if items.find_where(link => link.start < start and is_running(link, redraw.gap, start))
      is some(link) {
    stays_linked(redraw, first, link)
  }
}

proof fn counts_only_grow(items: [Item], next: [Item], gap: Int, moment: Int, count: Int) {
  require has_same_spans(items, next), 0 <= count <= items.size
  decreases count
  claim count_running(items[..count], gap, moment) == count_running(next[..count], gap, moment)
  claim count_running(next[..count], gap, moment) <= count_running(next, gap, moment)

  if count > 0 { counts_only_grow(items, next, gap, moment, count - 1) }
}

// A cluster's busiest moment is still in it afterward, and is no less busy.
proof fn widths_only_grow(redraw: Redraw, index: Int) {
  require redraw.is_valid(), 0 <= index < redraw.items.size
  claim width_in(redraw.before, index) <= width_in(redraw.after, index)
  claim needed_in(redraw.before, index) <= needed_in(redraw.after, index)

  Redraw { items, next, gap, before, after, .. } = redraw
  number = before.cluster_of[index]
  prove every first in 0..items.size {
    every busiest in 0..items.size {
      if before.cluster_of[first] == number
          and items[first].start == before.clusters[number].start
          and before.cluster_of[busiest] == number {
        count_running(items, gap, items[busiest].start)
          <= after.clusters[after.cluster_of[index]].lanes_needed
      }
    }
  } by {
    stays_linked(redraw, first, index)
    stays_linked(redraw, first, busiest)
    counts_only_grow(items, next, gap, items[busiest].start, items.size)
  }
}

spec fn Redraw.stays(self, index: Int) -> Bool { lane_in(@after, index) == lane_in(@before, index) }

// Says whether the lanes were passed back in, with at most one new item after them.
spec fn Redraw.is_passed_back(self) -> Bool {
  @is_valid()
    and passes_back(@items, @before, @next)
    and @next.size <= @items.size + 1
    and every new in @items.size..@next.size { @next[new].old_lane is none }
}

// Says whether there's no new item in this one's cluster, or there's a clear lane for it.
spec fn Redraw.is_undisturbed(self, index: Int) -> Bool {
  require @is_passed_back() and 0 <= index < @items.size

  @next.size == @items.size
    or @after.cluster_of[index] != @after.cluster_of[@items.size]
    or has_clear_lane(@items, @next, @gap, @before, @after)
}

spec fn Redraw.must_stay(self, index: Int) -> Bool {
  require @is_passed_back() and 0 <= index < @items.size

  @is_undisturbed(index)
    or (@items[index].start <= @next[@items.size].start
      and not outranks_another(@next, @max_lanes, @after, @items.size))
}

// The clear lane is free and nothing comes back to it, so the new item takes one that's as good.
proof fn new_item_keeps_clear(redraw: Redraw, clear: Int) {
  spec items = redraw.items
  spec new = redraw.next[items.size]

  require redraw.is_passed_back(), redraw.next.size == items.size + 1
  require 0 <= clear < width_in(redraw.after, items.size),
    is_clear(items, redraw.gap, redraw.before, new, clear)
  require every other in 0..items.size {
    if items[other].start <= new.start { redraw.stays(other) }
  }

  claim lane_in(redraw.after, items.size) is some(lane) and every other in 0..redraw.next.size {
    not comes_back(redraw.next, redraw.gap, redraw.after, other, lane, new)
  }

  Redraw { next, gap, max_lanes, after, .. } = redraw
  if is_ranked(next, after, items.size) {
    prove every other in 0..items.size {
      if overlap(next[other], new, gap) { redraw.is_shown_alike(other) }
    } by {
      ranked_item_is_shown_alike(redraw, other)
    }

    room_is_still_there(redraw, items.size, clear)
  }

  prove not finds_taken(next, gap, max_lanes, after, items.size, clear)
  prove after.placements[items.size] is some(placed)
    and not is_better_lane(next, gap, max_lanes, after, new, clear, placed.lane)
}

// An item can only lose its lane to one that started earlier, and has moved or is new.
proof fn placed_item_stays(redraw: Redraw, index: Int, lane: Int) {
  spec items = redraw.items
  spec next = redraw.next

  require redraw.is_passed_back(), 0 <= index < items.size
  require lane_in(redraw.before, index) == lane, redraw.must_stay(index)
  require every other in 0..items.size {
    if items[other].start < items[index].start and redraw.must_stay(other) { redraw.stays(other) }
  }

  claim redraw.stays(index)

  Redraw { gap, before, after, .. } = redraw
  widths_only_grow(redraw, index)
  if is_ranked(next, after, index) { ranked_item_is_shown_alike(redraw, index) }
  prove not is_left_out(next, after, index)
  prove next[index].old_lane == lane and 0 <= lane < width_in(after, index)

  // No old item is in its way.
  prove every other in 0..items.size {
    if other != index and overlap(next[other], next[index], gap) {
      next[other].old_lane != lane
        and (items[index].start <= items[other].start or lane_in(after, other) != lane)
    }
  }

  // Nor is the new one.
  if next.size > items.size and comes_back(next, gap, after, index, lane, next[items.size]) {
    prove after.cluster_of[items.size] == after.cluster_of[index]
    prove has_clear_lane(items, next, gap, before, after)
    prove every clear in 0..width_in(after, items.size) {
      if is_clear(items, gap, before, next[items.size], clear) {
        lane_in(after, items.size) != lane
      }
    } by {
      new_item_keeps_clear(redraw, clear)
    }
  }
}

// An item that overflowed does so again, if the items that filled the limit are still shown.
proof fn overflow_stays(redraw: Redraw, index: Int) {
  spec items = redraw.items

  require redraw.is_passed_back(), 0 <= index < items.size, lane_in(redraw.before, index) is none
  require every other in 0..items.size {
    if lane_in(redraw.before, other) is not none
        and overlap(items[other], items[index], redraw.gap)
        and ranks_no_later(items[other], items[index]) {
      lane_in(redraw.after, other) is not none
    }
  }

  claim redraw.stays(index)

  Redraw { gap, max_lanes, before, .. } = redraw
  overflow_found_it_full(items, gap, max_lanes, before, index)
  if max_lanes is some(limit) {
    prove every moment: Int {
      if is_full_at(items, gap, before, index, moment, limit) { redraw.stays(index) }
    } by {
      full_moment_stays_full(redraw, index, moment, limit)
    }
  }
}

// Unless its cluster is now ranked, that has no overflow or just one priority. Then the items that
// filled the limit are shown, or start no later than this one and so have stayed.
proof fn hidden_item_stays(redraw: Redraw, index: Int) {
  spec items = redraw.items

  require redraw.is_passed_back(), 0 <= index < items.size
  require lane_in(redraw.before, index) is none, redraw.must_stay(index)
  require every other in 0..items.size {
    if items[other].start <= items[index].start
        and redraw.must_stay(other)
        and lane_in(redraw.before, other) is not none {
      redraw.stays(other)
    }
  }

  claim redraw.stays(index)

  Redraw { next, gap, after, .. } = redraw
  if is_ranked(next, after, index) {
    ranked_item_is_shown_alike(redraw, index)
  } else {
    overflow_stays(redraw, index)
  }
}

// The new item's cluster has two priorities, so it's either ranked or has no overflow.
proof fn higher_item_is_shown_alike(redraw: Redraw, index: Int) {
  spec new = redraw.items.size

  require redraw.is_passed_back(), redraw.next.size == new + 1, 0 <= index < new
  require redraw.after.cluster_of[index] == redraw.after.cluster_of[new]
  require redraw.items[index].priority > redraw.next[new].priority

  claim redraw.is_shown_alike(index)

  if is_ranked(redraw.next, redraw.after, index) {
    ranked_item_is_shown_alike(redraw, index)
  } else {
    widths_only_grow(redraw, index)
  }
}

// Goes through time, since whether an item stays depends only on those that start no later.
proof fn all_stay_before(redraw: Redraw, moment: Int) {
  spec items = redraw.items

  require redraw.is_passed_back()
  decreases moment - Int.min_value()

  claim every index in 0..items.size {
    if items[index].start < moment and redraw.must_stay(index) { redraw.stays(index) }
  }

  if moment > Int.min_value() {
    all_stay_before(redraw, moment - 1)
    prove every index in 0..items.size {
      if items[index].start < moment
          and redraw.must_stay(index)
          and lane_in(redraw.before, index) is not none {
        redraw.stays(index)
      }
    } by {
      if lane_in(redraw.before, index) is some(lane) { placed_item_stays(redraw, index, lane) }
    }

    prove every index in 0..items.size {
      if items[index].start < moment
          and redraw.must_stay(index)
          and lane_in(redraw.before, index) is none {
        redraw.stays(index)
      }
    } by {
      hidden_item_stays(redraw, index)
    }
  }
}

proof fn little_is_disturbed(redraw: Redraw) {
  require redraw.is_passed_back(), redraw.next.size == redraw.items.size + 1
  claim disturbs_little(
    redraw.items, redraw.next, redraw.gap, redraw.max_lanes, redraw.before, redraw.after,
  )

  Redraw { items, next, gap, before, after, .. } = redraw
  all_stay_before(redraw, Int.max_value() + 1)
  prove every clear in 0..width_in(after, items.size) {
    if is_clear(items, gap, before, next[items.size], clear) {
      lane_in(after, items.size) is not none
    }
  } by {
    new_item_keeps_clear(redraw, clear)
  }

  prove every index in 0..items.size {
    if after.cluster_of[index] == after.cluster_of[items.size]
        and items[index].priority > next[items.size].priority {
      redraw.is_shown_alike(index)
    }
  } by {
    higher_item_is_shown_alike(redraw, index)
  }
}

// Whatever stopped an item from widening is still in its way.
proof fn room_does_not_grow(redraw: Redraw, index: Int) {
  require redraw.is_valid(), 0 <= index < redraw.items.size
  require every other in 0..redraw.items.size { redraw.stays(other) }
  require width_in(redraw.before, index) == width_in(redraw.after, index)
  claim if redraw.before.placements[index] is some(was)
      and redraw.after.placements[index] is some(now) {
    now.room <= was.room
  }
}

// Whatever stopped it from widening toward the lower lanes is too, if that has the same room.
proof fn room_below_does_not_grow(redraw: Redraw, index: Int) {
  spec before = redraw.before.placements
  spec after = redraw.after.placements

  require redraw.is_valid(), 0 <= index < redraw.items.size
  require every other in 0..redraw.items.size {
    redraw.stays(other) and after[other]?.room == before[other]?.room
  }

  claim if before[index] is some(was) and after[index] is some(now) {
    now.room_below <= was.room_below
  }
}

// With the same spans, either layout can be taken as the earlier, so what can't grow is equal.
proof fn same_placements(redraw: Redraw) {
  require redraw.is_passed_back(), redraw.next.size == redraw.items.size
  claim redraw.after.placements == redraw.before.placements

  Redraw { items, next, gap, max_lanes, before, after } = redraw
  backward = Redraw { items: next, next: items, gap, max_lanes, before: after, after: before }
  all_stay_before(redraw, Int.max_value() + 1)
  prove every index in 0..items.size {
    width_in(after, index) == width_in(before, index)
      and after.placements[index]?.room == before.placements[index]?.room
  } by {
    widths_only_grow(redraw, index)  // With the next line, this shows that the widths are equal.
    widths_only_grow(backward, index)
    room_does_not_grow(redraw, index)
    room_does_not_grow(backward, index)
  }

  prove every index in 0..items.size { after.placements[index] == before.placements[index] } by {
    room_below_does_not_grow(redraw, index)
    room_below_does_not_grow(backward, index)
  }
}
