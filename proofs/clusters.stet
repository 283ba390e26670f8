// Proves clusters_are_linked, clusters_list_items, clusters_span_items and clusters_are_apart.

part of spanlanes

proof fn clusters_rise(reach: [Size], cluster_of: [Size], count: Int, a: Int, b: Int) {
  require is_split(reach, cluster_of, count), 0 <= a <= b < cluster_of.size
  decreases b
  claim cluster_of[a] <= cluster_of[b]

  if a < b { clusters_rise(reach, cluster_of, count, a, b - 1) }
}

// Goes back to the first turn that starts with b, which some earlier turn has to overlap.
proof fn has_link(
  items: [Item],
  gap: Int,
  order: [Size],
  reach: [Size],
  cluster_of: [Size],
  count: Int,
  a: Int,
  b: Int,
) {
  require is_sweep(items, gap, order, reach),
    is_split(reach, cluster_of, count),
    cluster_of.size == items.size
  require 0 <= a < items.size, 0 <= b < items.size
  decreases b
  claim if cluster_of[a] == cluster_of[b] and items[order[a]].start < items[order[b]].start {
    any link in items {
      link.start < items[order[b]].start and is_running(link, gap, items[order[b]].start)
    }
  }

  if a < b {
    clusters_rise(reach, cluster_of, count, a, b - 1)
    has_link(items, gap, order, reach, cluster_of, count, a, b - 1)
  }
}

proof fn linked_clusters(items: [Item], gap: Int, passes: Passes, layout: Layout) {
  require has_clusters(items, gap, passes, layout)
  claim clusters_are_linked(items, gap, layout)

  prove every a in 0..items.size {
    every b in 0..items.size {
      if layout.cluster_of[a] == layout.cluster_of[b] and items[a].start < items[b].start {
        any link in items {
          link.start < items[b].start and is_running(link, gap, items[b].start)
        }
      }
    }
  } by {
    has_link(
      items,
      gap,
      passes.order,
      passes.turns.reach,
      passes.clustering.cluster_of,
      passes.clustering.peaks.size,
      passes.turn_of[a],
      passes.turn_of[b],
    )
  }
}

proof fn listed_items(items: [Item], gap: Int, max_lanes: Int?, passes: Passes, layout: Layout) {
  require has_clusters(items, gap, passes, layout)
  require lists_turns(passes.order, passes.clustering.cluster_of, layout.clusters)
  require is_dealing_order(items, max_lanes, passes.order)
  claim clusters_list_items(items, max_lanes, layout)
}

proof fn spanned_items(items: [Item], gap: Int, passes: Passes, layout: Layout) {
  require has_clusters(items, gap, passes, layout)
  require spans_turns(items, passes.order, passes.clustering.cluster_of, layout.clusters)
  claim clusters_span_items(items, layout)
}

proof fn apart_clusters(items: [Item], gap: Int, passes: Passes, layout: Layout) {
  require has_clusters(items, gap, passes, layout)
  require spans_turns(items, passes.order, passes.clustering.cluster_of, layout.clusters)
  claim clusters_are_apart(gap, layout.clusters)

  (order, cluster_of) = (passes.order, passes.clustering.cluster_of)
  prove every a in 0..items.size {
    every b in 0..items.size {
      if cluster_of[a] < cluster_of[b] {
        items[order[a]].start < items[order[b]].start
          and items[order[a]].end + gap <= items[order[b]].start
      }
    }
  } by {
    if b <= a {
      clusters_rise(passes.turns.reach, cluster_of, passes.clustering.peaks.size, b, a)
    }
  }
}
