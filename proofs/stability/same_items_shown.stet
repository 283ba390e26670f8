// Shows which items are still shown, or still overflow, after the lanes are passed back in. Their
// lanes may differ, so this goes by counting.

part of spanlanes

// Says whether the new item, if there is one, has no say in whether this one is shown.
spec fn Redraw.is_decided(self, index: Int) -> Bool {
  require @is_passed_back() and 0 <= index < @items.size

  @is_undisturbed(index) or ranks_no_later(@items[index], @next[@items.size])
}

proof fn lanes_differ_at(items: [Item], gap: Int, max_lanes: Int?, layout: Layout, moment: Int) {
  require is_well_formed(items, layout), has_no_collision(items, gap, layout)
  require widths_are_least(max_lanes, layout)
  claim every b in 0..items.size {
    if lane_in(layout, b) is some(lane) and is_running(items[b], gap, moment) {
      0 <= lane < (max_lanes else lane + 1) and every a in 0..b {
        not is_running(items[a], gap, moment) or lane_in(layout, a) != lane
      }
    }
  }
}

// The items that filled the limit are all still shown, so there's still no room.
proof fn full_moment_stays_full(redraw: Redraw, index: Int, moment: Int, limit: Int) {
  spec items = redraw.items

  require redraw.is_passed_back(), 0 <= index < items.size, redraw.max_lanes == limit
  require lane_in(redraw.before, index) is none
  require is_full_at(items, redraw.gap, redraw.before, index, moment, limit)
  require every other in 0..items.size {
    if lane_in(redraw.before, other) is not none
        and is_running(items[other], redraw.gap, moment)
        and ranks_no_later(items[other], items[index]) {
      lane_in(redraw.after, other) is not none
    }
  }

  claim lane_in(redraw.after, index) is none

  Redraw { next, gap, max_lanes, before, after, .. } = redraw
  if lane_in(after, index) is not none {
    lanes_differ_at(next, gap, max_lanes, after, moment)
    one_too_many(
      next.size,
      other => 0 <= other < next.size
        and lane_in(after, other) is not none
        and is_running(next[other], gap, moment),
      other => lane_or(before, other, -1),
      other => lane_or(after, other, -1),
      index,
      limit,
    )
  }
}

// Says whether the item had a lane before, or is the new one and `clear` is a lane for it.
spec fn Redraw.had_room(self, index: Int, clear: Int) -> Bool {
  if index < @items.size {
    lane_in(@before, index) is not none
  } else {
    index < @next.size
      and is_well_formed(@next, @after)
      and 0 <= clear < width_in(@after, index)
      and is_clear(@items, @gap, @before, @next[index], clear)
  }
}

// The items that had room all fit together, so they can't fill the limit against one of their own.
proof fn room_is_still_there(redraw: Redraw, index: Int, clear: Int) {
  spec next = redraw.next

  require redraw.is_passed_back(), 0 <= index < next.size, redraw.had_room(index, clear)
  require is_ranked(next, redraw.after, index)
  require every other in 0..next.size {
    if lane_in(redraw.after, other) is not none
        and overlap(next[other], next[index], redraw.gap)
        and ranks_before(next, redraw.max_lanes, other, index) {
      redraw.had_room(other, clear)
    }
  }

  claim lane_in(redraw.after, index) is not none

  Redraw { items, gap, max_lanes, before, after, .. } = redraw
  if lane_in(after, index) is none and max_lanes is some(limit) {
    prove every moment: Int {
      if is_running(next[index], gap, moment) {
        any lane in 0..limit {
          not is_held_against(next, gap, max_lanes, after, index, moment, lane)
        }
      }
    } by {
      lanes_differ_at(items, gap, max_lanes, before, moment)
      one_too_many(
        next.size,
        other => 0 <= other < next.size
          and redraw.had_room(other, clear)
          and is_running(next[other], gap, moment),
        other => lane_or(after, other, -1),
        other => if other < items.size { lane_or(before, other, -1) } else { clear },
        index,
        limit,
      )
    }
  }
}

// An item that overflowed does so again, if the items that filled the limit are still shown.
proof fn overflow_stays(redraw: Redraw, index: Int) {
  spec items = redraw.items

  require redraw.is_passed_back(), 0 <= index < items.size, lane_in(redraw.before, index) is none
  require every other in 0..items.size {
    if lane_in(redraw.before, other) is not none
        and overlap(items[other], items[index], redraw.gap)
        and ranks_no_later(items[other], items[index]) {
      lane_in(redraw.after, other) is not none
    }
  }

  claim redraw.stays(index)

  Redraw { gap, max_lanes, before, .. } = redraw
  overflow_found_it_full(items, gap, max_lanes, before, index)
  if max_lanes is some(limit) {
    prove every moment: Int {
      if is_full_at(items, gap, before, index, moment, limit) { redraw.stays(index) }
    } by {
      full_moment_stays_full(redraw, index, moment, limit)
    }
  }
}

// Goes down the ranking, since whether an item is shown depends only on those above it.
proof fn ranked_item_is_shown_alike(redraw: Redraw, index: Int) {
  spec items = redraw.items
  spec was_shown = lane_in(redraw.before, index) is not none

  require redraw.is_passed_back(), 0 <= index < items.size
  require is_ranked(redraw.next, redraw.after, index), redraw.is_decided(index)
  decreases (
    Int.max_value() - items[index].priority,
    items[index].start - Int.min_value(),
    Int(not was_shown),
  )

  claim redraw.is_shown_alike(index)

  Redraw { next, gap, max_lanes, before, after, .. } = redraw
  prove every other in 0..items.size {
    if overlap(items[other], items[index], gap)
        and ranks_no_later(items[other], items[index])
        and (not ranks_no_later(items[index], items[other])
          or (not was_shown and lane_in(before, other) is not none)) {
      redraw.is_shown_alike(other)
    }
  } by {
    ranked_item_is_shown_alike(redraw, other)
  }

  if was_shown {
    // Its old lane puts it ahead of the hidden items that it ties with, and of the new one.
    prove old_lane_is_allowed(next[index], max_lanes)

    if next.size > items.size and has_clear_lane(items, next, gap, before, after) {
      prove every clear in 0..width_in(after, items.size) {
        if is_clear(items, gap, before, next[items.size], clear) {
          lane_in(after, index) is not none
        }
      } by {
        room_is_still_there(redraw, index, clear)
      }
    } else {
      room_is_still_there(redraw, index, -1)
    }
  } else {
    overflow_stays(redraw, index)
  }
}

// The new item's cluster has two priorities, so it's either ranked or has no overflow.
proof fn higher_item_is_shown_alike(redraw: Redraw, index: Int) {
  spec new = redraw.items.size

  require redraw.is_passed_back(), redraw.next.size == new + 1, 0 <= index < new
  require redraw.after.cluster_of[index] == redraw.after.cluster_of[new]
  require redraw.items[index].priority > redraw.next[new].priority

  claim redraw.is_shown_alike(index)

  if is_ranked(redraw.next, redraw.after, index) {
    ranked_item_is_shown_alike(redraw, index)
  } else {
    widths_only_grow(redraw, index)
  }
}
