// Proves groups_list_overflow, groups_are_linked and groups_are_apart.

part of spanlanes

proof fn grouped_overflow(
  items: [Item],
  gap: Int,
  max_lanes: Int?,
  passes: Passes,
  layout: Layout,
) {
  spec overflow = Overflow {
    items,
    order: passes.order,
    reach: passes.turns.reach,
    cluster_of: passes.clustering.cluster_of,
    lanes: passes.lanes,
  }

  spec groups = layout.overflow_groups

  require is_assembled(items, gap, passes, layout), has_clusters(items, gap, passes, layout)
  require is_dealing_order(items, max_lanes, passes.order)
  require overflow.is_valid(), overflow.is_grouped(groups, items.size)

  claim groups_list_overflow(items, max_lanes, layout)
  claim groups_are_linked(items, gap, groups)
  claim groups_are_apart(gap, groups)

  prove every group in groups {
    every index in group.items { index < items.size }
  }

  // Stating this for any two items saves a long search.
  prove every first in 0..items.size {
    every second in 0..items.size {
      if overflow.reach_of(first) <= overflow.turn(second) {
        items[first].start < items[second].start and items[first].end + gap <= items[second].start
      }
    }
  }

  prove every b in 0..groups.size {
    every a in 0..b {
      every first in groups[a].items {
        every second in groups[b].items {
          items[first].start < items[second].start and items[first].end + gap <= items[second].start
        }
      }
    }
  }
}
