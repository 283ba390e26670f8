// Shows that each cluster's items, start and end are those of its turns.

part of spanlanes

proof fn listed_items(items: [Item], gap: Int, max_lanes: Int?, passes: Passes, layout: Layout) {
  require has_clusters(items, gap, passes, layout)
  require lists_turns(passes.order, passes.clustering.cluster_of, layout.clusters)
  require is_dealing_order(items, max_lanes, passes.order)
  claim clusters_list_items(items, max_lanes, layout)
}

proof fn spanned_items(items: [Item], gap: Int, passes: Passes, layout: Layout) {
  require has_clusters(items, gap, passes, layout)
  require spans_turns(items, passes.order, passes.clustering.cluster_of, layout.clusters)
  claim clusters_span_items(items, layout)
}

proof fn apart_clusters(items: [Item], gap: Int, passes: Passes, layout: Layout) {
  require has_clusters(items, gap, passes, layout)
  require spans_turns(items, passes.order, passes.clustering.cluster_of, layout.clusters)
  claim clusters_are_apart(gap, layout.clusters)

  (order, cluster_of) = (passes.order, passes.clustering.cluster_of)
  prove every a in 0..items.size {
    every b in 0..items.size {
      if cluster_of[a] < cluster_of[b] {
        items[order[a]].start < items[order[b]].start
          and items[order[a]].end + gap <= items[order[b]].start
      }
    }
  } by {
    if b <= a {
      clusters_rise(passes.turns.reach, cluster_of, passes.clustering.peaks.size, b, a)
    }
  }
}
