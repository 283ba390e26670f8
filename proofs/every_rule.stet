// Shows that a layout follows every rule, given what each pass claims about turns.
//
// Each lemma that's called here carries that over to the caller's items and times, and is in the
// file beside this one that's named for its rule. They share terms.stet and counting.stet.

part of spanlanes

proof fn every_rule_holds(
  items: [Item],
  gap: Int,
  max_lanes: Int?,
  passes: Passes,
  layout: Layout,
) {
  spec order = passes.order
  spec cluster_of = passes.clustering.cluster_of
  spec choice = passes.choice
  spec turns = passes.turns
  spec lanes = passes.lanes
  spec overflow = Overflow { items, order, reach: turns.reach, cluster_of, lanes }

  // Sweeping, clustering and describing.
  require has_clusters(items, gap, passes, layout), is_dealing_order(items, max_lanes, order)
  require lists_turns(order, cluster_of, layout.clusters)
  require spans_turns(items, order, cluster_of, layout.clusters)
  require widths_are_least(max_lanes, layout)
  require every cluster in layout.clusters {
    cluster.width == min(cluster.lanes_needed, choice.limit)
  }

  // Ranking.
  require has_priorities(items, order, layout, choice.priorities)
  require choice.is_valid(), choice.reach == turns.reach, choice.limit >= 0

  // Dealing, widening and assembly.
  require has_placements(items, gap, passes, layout)
  require every turn in 0..items.size {
    turns.widths[turn]
      == if choice.left_out[turn] { 0 } else { layout.clusters[cluster_of[turn]].width }
  }

  require every turn in 0..items.size { turns.got_best_lane(lanes, turn) }
  require lists_unplaced(layout.placements, layout.overflow)

  // Grouping.
  require overflow.is_valid(), overflow.is_grouped(layout.overflow_groups, items.size)

  claim follows_lane_rules(items, gap, max_lanes, layout)
  claim follows_widening_rules(items, gap, layout)
  claim follows_cluster_rules(items, gap, max_lanes, layout)
  claim follows_overflow_rules(items, gap, max_lanes, layout)
  claim follows_group_rules(items, gap, max_lanes, layout)

  // This comes first, since most of the others need is_assembled, which follows from it.
  choice_is_kept(items, gap, passes, layout)

  no_collision(items, gap, passes, layout)
  full_widening(items, gap, passes, layout)

  linked_clusters(items, gap, passes, layout)
  listed_items(items, gap, max_lanes, passes, layout)
  spanned_items(items, gap, passes, layout)
  apart_clusters(items, gap, passes, layout)
  exact_needs(items, gap, passes, layout)

  overflow_is_forced(items, gap, max_lanes, passes, layout)
  lower_priorities_hide_nothing(items, gap, max_lanes, layout)
  grouped_overflow(items, gap, max_lanes, passes, layout)

  old_lanes_kept(items, gap, max_lanes, passes, layout)
  best_lanes_picked(items, gap, max_lanes, passes, layout)
  every_lane_used(items, gap, max_lanes, passes, layout)
}
