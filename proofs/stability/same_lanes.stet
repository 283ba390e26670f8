// Shows which items keep their lanes after those are passed back in, and so proves disturbs_little.

part of spanlanes

spec fn Redraw.must_stay(self, index: Int) -> Bool {
  require @is_passed_back() and 0 <= index < @items.size

  @is_undisturbed(index)
    or (@items[index].start <= @next[@items.size].start
      and not outranks_another(@next, @max_lanes, @after, @items.size))
}

// The clear lane is free and nothing comes back to it, so the new item takes one that's as good.
proof fn new_item_keeps_clear(redraw: Redraw, clear: Int) {
  spec items = redraw.items
  spec new = redraw.next[items.size]

  require redraw.is_passed_back(), redraw.next.size == items.size + 1
  require 0 <= clear < width_in(redraw.after, items.size),
    is_clear(items, redraw.gap, redraw.before, new, clear)
  require every other in 0..items.size {
    if items[other].start <= new.start { redraw.stays(other) }
  }

  claim lane_in(redraw.after, items.size) is some(lane) and every other in 0..redraw.next.size {
    not comes_back(redraw.next, redraw.gap, redraw.after, other, lane, new)
  }

  Redraw { next, gap, max_lanes, after, .. } = redraw
  if is_ranked(next, after, items.size) {
    prove every other in 0..items.size {
      if overlap(next[other], new, gap) { redraw.is_shown_alike(other) }
    } by {
      ranked_item_is_shown_alike(redraw, other)
    }

    room_is_still_there(redraw, items.size, clear)
  }

  prove not finds_taken(next, gap, max_lanes, after, items.size, clear)
  prove after.placements[items.size] is some(placed)
    and not is_better_lane(next, gap, max_lanes, after, new, clear, placed.lane)
}

// An item can only lose its lane to one that started earlier, and has moved or is new.
proof fn placed_item_stays(redraw: Redraw, index: Int, lane: Int) {
  spec items = redraw.items
  spec next = redraw.next

  require redraw.is_passed_back(), 0 <= index < items.size
  require lane_in(redraw.before, index) == lane, redraw.must_stay(index)
  require every other in 0..items.size {
    if items[other].start < items[index].start and redraw.must_stay(other) { redraw.stays(other) }
  }

  claim redraw.stays(index)

  Redraw { gap, before, after, .. } = redraw
  widths_only_grow(redraw, index)
  if is_ranked(next, after, index) { ranked_item_is_shown_alike(redraw, index) }
  prove not is_left_out(next, after, index)
  prove next[index].old_lane == lane and 0 <= lane < width_in(after, index)

  // No old item is in its way.
  prove every other in 0..items.size {
    if other != index and overlap(next[other], next[index], gap) {
      next[other].old_lane != lane
        and (items[index].start <= items[other].start or lane_in(after, other) != lane)
    }
  }

  // Nor is the new one.
  if next.size > items.size and comes_back(next, gap, after, index, lane, next[items.size]) {
    prove after.cluster_of[items.size] == after.cluster_of[index]
    prove has_clear_lane(items, next, gap, before, after)
    prove every clear in 0..width_in(after, items.size) {
      if is_clear(items, gap, before, next[items.size], clear) {
        lane_in(after, items.size) != lane
      }
    } by {
      new_item_keeps_clear(redraw, clear)
    }
  }
}

// Unless its cluster is now ranked, that has no overflow or just one priority. Then the items that
// filled the limit are shown, or start no later than this one and so have stayed.
proof fn hidden_item_stays(redraw: Redraw, index: Int) {
  spec items = redraw.items

  require redraw.is_passed_back(), 0 <= index < items.size
  require lane_in(redraw.before, index) is none, redraw.must_stay(index)
  require every other in 0..items.size {
    if items[other].start <= items[index].start
        and redraw.must_stay(other)
        and lane_in(redraw.before, other) is not none {
      redraw.stays(other)
    }
  }

  claim redraw.stays(index)

  Redraw { next, gap, after, .. } = redraw
  if is_ranked(next, after, index) {
    ranked_item_is_shown_alike(redraw, index)
  } else {
    overflow_stays(redraw, index)
  }
}

// Goes through time, since whether an item stays depends only on those that start no later.
proof fn all_stay_before(redraw: Redraw, moment: Int) {
  spec items = redraw.items

  require redraw.is_passed_back()
  decreases moment - Int.min_value()

  claim every index in 0..items.size {
    if items[index].start < moment and redraw.must_stay(index) { redraw.stays(index) }
  }

  if moment > Int.min_value() {
    all_stay_before(redraw, moment - 1)
    prove every index in 0..items.size {
      if items[index].start < moment
          and redraw.must_stay(index)
          and lane_in(redraw.before, index) is not none {
        redraw.stays(index)
      }
    } by {
      if lane_in(redraw.before, index) is some(lane) { placed_item_stays(redraw, index, lane) }
    }

    prove every index in 0..items.size {
      if items[index].start < moment
          and redraw.must_stay(index)
          and lane_in(redraw.before, index) is none {
        redraw.stays(index)
      }
    } by {
      hidden_item_stays(redraw, index)
    }
  }
}

proof fn little_is_disturbed(redraw: Redraw) {
  require redraw.is_passed_back(), redraw.next.size == redraw.items.size + 1
  claim disturbs_little(
    redraw.items, redraw.next, redraw.gap, redraw.max_lanes, redraw.before, redraw.after,
  )

  Redraw { items, next, gap, before, after, .. } = redraw
  all_stay_before(redraw, Int.max_value() + 1)
  prove every clear in 0..width_in(after, items.size) {
    if is_clear(items, gap, before, next[items.size], clear) {
      lane_in(after, items.size) is not none
    }
  } by {
    new_item_keeps_clear(redraw, clear)
  }

  prove every index in 0..items.size {
    if after.cluster_of[index] == after.cluster_of[items.size]
        and items[index].priority > next[items.size].priority {
      redraw.is_shown_alike(index)
    }
  } by {
    higher_item_is_shown_alike(redraw, index)
  }
}
