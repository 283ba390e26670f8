// The terms that the proofs about one layout and the next share. Those proofs use only the rules
// that arrange claims, and nothing about how it works.

part of spanlanes

// Just the rules that these proofs need.
spec fn follows_rules(items: [Item], gap: Int, max_lanes: Int?, layout: Layout) -> Bool {
  is_well_formed(items, layout)
    and has_no_collision(items, gap, layout)
    and widens_fully(items, gap, layout)
    and widens_fully_below(items, gap, layout)
    and keeps_old_lanes(items, gap, max_lanes, layout)
    and picks_best_lanes(items, gap, max_lanes, layout)
    and clusters_are_linked(items, gap, layout)
    and clusters_span_items(items, layout)
    and needs_are_exact(items, gap, layout)
    and widths_are_least(max_lanes, layout)
    and overflows_only_when_full(items, gap, max_lanes, layout)
}

// Two layouts: before is that of items, and after is that of next.
spec data Redraw {
  items: [Item],
  next: [Item],
  gap: Int,
  max_lanes: Int?,
  before: Layout,
  after: Layout,
}

spec fn Redraw.is_valid(self) -> Bool {
  has_same_spans(@items, @next)
    and follows_rules(@items, @gap, @max_lanes, @before)
    and follows_rules(@next, @gap, @max_lanes, @after)
}

// Says whether the lanes were passed back in, with at most one new item after them.
spec fn Redraw.is_passed_back(self) -> Bool {
  @is_valid()
    and passes_back(@items, @before, @next)
    and @next.size <= @items.size + 1
    and every new in @items.size..@next.size { @next[new].old_lane is none }
}

spec fn Redraw.stays(self, index: Int) -> Bool { lane_in(@after, index) == lane_in(@before, index) }

spec fn Redraw.is_shown_alike(self, index: Int) -> Bool {
  (lane_in(@after, index) is none) == (lane_in(@before, index) is none)
}

// Says whether there's no new item in this one's cluster, or there's a clear lane for it.
spec fn Redraw.is_undisturbed(self, index: Int) -> Bool {
  require @is_passed_back() and 0 <= index < @items.size

  @next.size == @items.size
    or @after.cluster_of[index] != @after.cluster_of[@items.size]
    or has_clear_lane(@items, @next, @gap, @before, @after)
}
