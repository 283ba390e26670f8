// What's proved about one layout and the next.

part of spanlanes

pub spec fn lane_in(layout: Layout, index: Int) -> Int? {
  if layout.placements.get(index) is some(some(placed)) { placed.lane } else { none }
}

// Says whether next begins with the same spans as items.
pub spec fn has_same_spans(items: [Item], next: [Item]) -> Bool {
  items.size <= next.size and every index in 0..items.size {
    next[index].start == items[index].start and next[index].end == items[index].end
  }
}

// Says whether next begins with the same spans, each with its lane in the layout as its old lane,
// or with none if it overflowed.
pub spec fn passes_back(items: [Item], layout: Layout, next: [Item]) -> Bool {
  has_same_spans(items, next)
    and every index in 0..items.size { next[index].old_lane == lane_in(layout, index) }
}

// Passing a layout's lanes back in changes no item's lane, room or width, or whether it overflows.
pub proof fn redrawing_moves_nothing(items: [Item], next: [Item], gap: Int, max_lanes: Int?) {
  claim if arrange(items, gap, max_lanes) returns before
      and passes_back(items, before, next)
      and next.size == items.size
      and arrange(next, gap, max_lanes) returns after {
    after.placements == before.placements
  }

  if arrange(items, gap, max_lanes) returns before
      and passes_back(items, before, next)
      and next.size == items.size
      and arrange(next, gap, max_lanes) returns after {
    same_placements(Redraw { items, next, gap, max_lanes, before, after })
  }
}
