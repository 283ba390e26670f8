// A map of the rules that arrange is proved to follow, in terms of the caller's items and times.
//
// Each family below lists its rules, and their wording is in that family's file in rules/. Besides:
// - rules/terms.stet has the terms that they share, such as overlap, is_ranked and is_well_formed.
// - passes/sweep.stet has two more, is_running and goes_before, which the passes use too.
// - rules/refusals.stet says what a refused call reports.
// - stability.stet has the rules about one layout and the next.

part of spanlanes

// Which lane each item gets (rules/lanes.stet).
pub spec fn follows_lane_rules(items: [Item], gap: Int, max_lanes: Int?, layout: Layout) -> Bool {
  require is_well_formed(items, layout)

  keeps_old_lanes(items, gap, max_lanes, layout)
    and picks_best_lanes(items, gap, max_lanes, layout)
    and uses_every_lane(items, layout)
}

// How far each item widens (rules/widening.stet).
pub spec fn follows_widening_rules(items: [Item], gap: Int, layout: Layout) -> Bool {
  require is_well_formed(items, layout)

  has_no_collision(items, gap, layout)
    and widens_fully(items, gap, layout)
    and widens_fully_below(items, gap, layout)
}

// Which items share a cluster, and how wide it is (rules/clusters.stet).
pub spec fn follows_cluster_rules(
  items: [Item],
  gap: Int,
  max_lanes: Int?,
  layout: Layout,
) -> Bool {
  require is_well_formed(items, layout)

  clusters_are_linked(items, gap, layout)
    and clusters_list_items(items, max_lanes, layout)
    and clusters_span_items(items, layout)
    and clusters_are_apart(gap, layout.clusters)
    and needs_are_exact(items, gap, layout)
    and widths_are_least(max_lanes, layout)
}

// Which items overflow (rules/overflow.stet).
pub spec fn follows_overflow_rules(
  items: [Item],
  gap: Int,
  max_lanes: Int?,
  layout: Layout,
) -> Bool {
  require is_well_formed(items, layout)

  lists_unplaced(layout.placements, layout.overflow)
    and overflows_only_when_full(items, gap, max_lanes, layout)
    and never_yields_to_lower(items, gap, max_lanes, layout)
}

// How the overflow is grouped (rules/groups.stet).
pub spec fn follows_group_rules(items: [Item], gap: Int, max_lanes: Int?, layout: Layout) -> Bool {
  require is_well_formed(items, layout)

  groups_list_overflow(items, max_lanes, layout)
    and groups_are_linked(items, gap, layout.overflow_groups)
    and groups_are_apart(gap, layout.overflow_groups)
    and every group in layout.overflow_groups { spans_items(items, group) }
}
