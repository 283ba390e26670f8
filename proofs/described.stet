// Shows that each cluster's items, start and end are those of its turns.

part of spanlanes

spec fn turn_in(order: [Size], index: Int) -> Int {
  opaque

  require is_order(order)
  claim -1 <= result < order.size and (result == -1 or order[result] == index)
  claim every turn in 0..order.size {
    if order[turn] == index { result == turn }
  }

  order.find_where(each => each == index) else -1
}

// Says whether the clusters list the items of the first cluster_of.size turns, in that order.
spec fn lists_turns(order: [Size], cluster_of: [Size], clusters: [Cluster]) -> Bool {
  require is_order(order) and cluster_of.size <= order.size

  (every turn, number in cluster_of {
    number < clusters.size and clusters[number].items.has(order[turn])
  })
    and every number, cluster in clusters {
      (every index in cluster.items {
        0 <= turn_in(order, index) < cluster_of.size and cluster_of[turn_in(order, index)] == number
      })
        and every b in 0..cluster.items.size {
          every a in 0..b {
            turn_in(order, cluster.items[a]) < turn_in(order, cluster.items[b])
          }
        }
    }
}

spec fn spans_turns(items: [Item], order: [Size], cluster_of: [Size], clusters: [Cluster]) -> Bool {
  require is_order(order) and cluster_of.size <= order.size and order.size == items.size

  (every turn, number in cluster_of {
    number < clusters.size
      and clusters[number].start <= items[order[turn]].start
      and items[order[turn]].end <= clusters[number].end
  })
    and every number, cluster in clusters {
      (any turn in 0..cluster_of.size {
        cluster_of[turn] == number and items[order[turn]].start == cluster.start
      })
        and any turn in 0..cluster_of.size {
          cluster_of[turn] == number and items[order[turn]].end == cluster.end
        }
    }
}

proof fn listed_items(
  items: [Item],
  gap: Int,
  max_lanes: Int?,
  passes: Passes,
  clustering: Clustering,
  layout: Layout,
) {
  require has_clusters(items, gap, passes, clustering, layout)
  require lists_turns(passes.order, clustering.cluster_of, layout.clusters)
  require is_dealing_order(items, max_lanes, passes.order)
  claim clusters_list_items(items, max_lanes, layout)
}

proof fn spanned_items(
  items: [Item],
  gap: Int,
  passes: Passes,
  clustering: Clustering,
  layout: Layout,
) {
  require has_clusters(items, gap, passes, clustering, layout)
  require spans_turns(items, passes.order, clustering.cluster_of, layout.clusters)
  claim clusters_span_items(items, layout)
}

proof fn apart_clusters(
  items: [Item],
  gap: Int,
  passes: Passes,
  clustering: Clustering,
  layout: Layout,
) {
  require has_clusters(items, gap, passes, clustering, layout)
  require spans_turns(items, passes.order, clustering.cluster_of, layout.clusters)
  claim clusters_are_apart(gap, layout.clusters)

  (order, cluster_of) = (passes.order, clustering.cluster_of)
  prove every a in 0..items.size {
    every b in 0..items.size {
      if cluster_of[a] < cluster_of[b] {
        items[order[a]].start < items[order[b]].start
          and items[order[a]].end + gap <= items[order[b]].start
      }
    }
  } by {
    if b <= a {
      clusters_rise(passes.turns.reach, cluster_of, clustering.peaks.size, b, a)
    }
  }
}
