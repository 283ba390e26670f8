// Shows that items stay where they were. This uses only the rules that arrange claims, and nothing
// about how it works.

part of spanlanes

spec fn follows_rules(items: [Item], gap: Int, max_lanes: Int?, layout: Layout) -> Bool {
  is_well_formed(items, layout)
    and has_no_collision(items, gap, layout)
    and widens_fully(items, gap, layout)
    and keeps_old_lanes(items, gap, max_lanes, layout)
    and picks_best_lanes(items, gap, max_lanes, layout)
    and clusters_are_linked(items, gap, layout)
    and clusters_span_items(items, layout)
    and needs_are_exact(items, gap, layout)
    and widths_are_least(max_lanes, layout)
    and overflows_only_when_full(items, gap, max_lanes, layout)
}

// Two layouts: before is that of items, and after is that of next.
spec data Redraw {
  items: [Item],
  next: [Item],
  gap: Int,
  max_lanes: Int?,
  before: Layout,
  after: Layout,
}

spec fn Redraw.is_valid(self) -> Bool {
  has_same_spans(@items, @next)
    and follows_rules(@items, @gap, @max_lanes, @before)
    and follows_rules(@next, @gap, @max_lanes, @after)
}

spec fn width_in(layout: Layout, index: Int) -> Int {
  require 0 <= index < layout.cluster_of.size and layout.cluster_of[index] < layout.clusters.size

  layout.clusters[layout.cluster_of[index]].width
}

// The chain of overlaps from an item back to the first of its cluster is still there afterward.
proof fn stays_linked(redraw: Redraw, first: Int, index: Int) {
  spec items = redraw.items
  spec before = redraw.before

  require redraw.is_valid(), 0 <= first < items.size, 0 <= index < items.size
  require before.cluster_of[first] == before.cluster_of[index]
  require items[first].start == before.clusters[before.cluster_of[index]].start
  decreases items[index].start - items[first].start

  claim redraw.after.cluster_of[first] == redraw.after.cluster_of[index]

  start = items[index].start
  if items.find_where(link => link.start < start and is_running(link, redraw.gap, start))
      is some(link) {
    prove before.cluster_of[link] == before.cluster_of[index]
    stays_linked(redraw, first, link)
    prove overlap(redraw.next[link], redraw.next[index], redraw.gap)
  } else {
    prove items[first].start == start
    prove overlap(redraw.next[first], redraw.next[index], redraw.gap)
  }
}

proof fn counts_only_grow(items: [Item], next: [Item], gap: Int, moment: Int, count: Int) {
  require has_same_spans(items, next), 0 <= count <= items.size
  decreases count
  claim count_running(items[..count], gap, moment) == count_running(next[..count], gap, moment)
  claim count_running(next[..count], gap, moment) <= count_running(next, gap, moment)

  if count > 0 { counts_only_grow(items, next, gap, moment, count - 1) }
}

// A cluster's busiest moment is still in it afterward, and is no less busy.
proof fn widths_only_grow(redraw: Redraw, index: Int) {
  require redraw.is_valid(), 0 <= index < redraw.items.size
  claim width_in(redraw.before, index) <= width_in(redraw.after, index)

  Redraw { items, next, gap, before, after, .. } = redraw
  number = before.cluster_of[index]
  prove every first in 0..items.size {
    every busiest in 0..items.size {
      if before.cluster_of[first] == number
          and items[first].start == before.clusters[number].start
          and before.cluster_of[busiest] == number {
        count_running(items, gap, items[busiest].start)
          <= after.clusters[after.cluster_of[index]].lanes_needed
      }
    }
  } by {
    stays_linked(redraw, first, index)
    stays_linked(redraw, first, busiest)
    counts_only_grow(items, next, gap, items[busiest].start, items.size)
    prove is_running(next[busiest], gap, items[busiest].start)
  }

  prove before.clusters[number].lanes_needed <= after.clusters[after.cluster_of[index]].lanes_needed
}

spec fn Redraw.stays(self, index: Int) -> Bool { lane_in(@after, index) == lane_in(@before, index) }

// An item can only lose its lane to one that started earlier, and has moved or is new.
proof fn placed_item_stays(redraw: Redraw, index: Int) {
  spec items = redraw.items
  spec next = redraw.next

  require redraw.is_valid(), passes_back(items, redraw.before, next), next.size == items.size
  require 0 <= index < items.size, lane_in(redraw.before, index) is not none
  require every other in 0..items.size {
    if items[other].start < items[index].start { redraw.stays(other) }
  }

  claim redraw.stays(index)

  widths_only_grow(redraw, index)
}

// An item that overflowed finds the same items in every lane again.
proof fn overflow_stays(redraw: Redraw, index: Int) {
  spec items = redraw.items

  require redraw.is_valid(), 0 <= index < items.size, lane_in(redraw.before, index) is none
  require every other in 0..items.size {
    if lane_in(redraw.before, other) is not none
        and is_running(items[other], redraw.gap, items[index].start) {
      redraw.stays(other)
    }
  }

  claim redraw.stays(index)

  if redraw.after.placements[index] is some(placed) {
    prove finds_taken(items, redraw.gap, redraw.max_lanes, redraw.before, index, placed.lane)
  }
}

proof fn all_stay_before(redraw: Redraw, moment: Int) {
  spec items = redraw.items

  require redraw.is_valid(),
    passes_back(items, redraw.before, redraw.next),
    redraw.next.size == items.size
  decreases moment - Int.min_value()

  claim every index in 0..items.size {
    if items[index].start < moment { redraw.stays(index) }
  }

  if moment > Int.min_value() {
    all_stay_before(redraw, moment - 1)
    prove every index in 0..items.size {
      if items[index].start < moment and lane_in(redraw.before, index) is not none {
        redraw.stays(index)
      }
    } by {
      placed_item_stays(redraw, index)
    }

    prove every index in 0..items.size {
      if items[index].start < moment and lane_in(redraw.before, index) is none {
        redraw.stays(index)
      }
    } by {
      overflow_stays(redraw, index)
    }
  }
}

// Whatever stopped an item from widening is still in its way.
proof fn room_does_not_grow(redraw: Redraw, index: Int) {
  require redraw.is_valid(), 0 <= index < redraw.items.size
  require every other in 0..redraw.items.size { redraw.stays(other) }
  require width_in(redraw.before, index) == width_in(redraw.after, index)
  claim if redraw.before.placements[index] is some(was)
      and redraw.after.placements[index] is some(now) {
    now.room <= was.room
  }
}

// With the same spans, either layout can be taken as the earlier, so what can't grow is equal.
proof fn same_placements(redraw: Redraw) {
  require redraw.is_valid(), passes_back(redraw.items, redraw.before, redraw.next)
  require redraw.next.size == redraw.items.size
  claim redraw.after.placements == redraw.before.placements

  Redraw { items, next, gap, max_lanes, before, after } = redraw
  backward = Redraw { items: next, next: items, gap, max_lanes, before: after, after: before }
  all_stay_before(redraw, Int.max_value() + 1)
  prove every index in 0..items.size { after.placements[index] == before.placements[index] } by {
    widths_only_grow(redraw, index)
    widths_only_grow(backward, index)
    room_does_not_grow(redraw, index)
    room_does_not_grow(backward, index)
    prove redraw.stays(index)
  }
}
