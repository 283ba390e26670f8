// The rules for each cluster's items, times and width.

part of spanlanes

// Items that overlap share a cluster. And a cluster has no break in it: if one of its items starts
// before another, then some item that started before the second is still running at its start.
pub spec fn clusters_are_linked(items: [Item], gap: Int, layout: Layout) -> Bool {
  require is_well_formed(items, layout)

  every a in 0..items.size {
    every b in 0..items.size {
      if layout.cluster_of[a] != layout.cluster_of[b] {
        not overlap(items[a], items[b], gap)
      } else {
        items[b].start <= items[a].start or any link in items {
          link.start < items[b].start and is_running(link, gap, items[b].start)
        }
      }
    }
  }
}

// A cluster lists each item that cluster_of puts in it, once and in dealing order, and no
// others. So those of its items that have no placement are just its share of the overflow.
pub spec fn clusters_list_items(items: [Item], max_lanes: Int?, layout: Layout) -> Bool {
  require is_well_formed(items, layout)

  (every index in 0..items.size { layout.clusters[layout.cluster_of[index]].items.has(index) })
    and every number, cluster in layout.clusters {
      (every index in cluster.items { index < items.size and layout.cluster_of[index] == number })
        and every b in 0..cluster.items.size {
          every a in 0..b {
            goes_before(items, max_lanes, cluster.items[a], cluster.items[b])
          }
        }
    }
}

// A cluster runs from the earliest start of its items to their latest end.
pub spec fn clusters_span_items(items: [Item], layout: Layout) -> Bool {
  require is_well_formed(items, layout)

  (every index, item in items {
    layout.clusters[layout.cluster_of[index]].start <= item.start
      and item.end <= layout.clusters[layout.cluster_of[index]].end
  })
    and every number, cluster in layout.clusters {
      (any index, item in items {
        layout.cluster_of[index] == number and item.start == cluster.start
      })
        and any index, item in items {
          layout.cluster_of[index] == number and item.end == cluster.end
        }
    }
}

// One cluster is never drawn over another.
pub spec fn clusters_are_apart(gap: Int, clusters: [Cluster]) -> Bool {
  are_apart(gap, clusters.map(cluster => (cluster.start, cluster.end)))
}

pub spec fn count_running(items: [Item], gap: Int, moment: Int) -> Int {
  items.count(item => is_running(item, gap, moment))
}

// A cluster's lanes_needed is the most items that run at any moment when one of its own does.
pub spec fn needs_are_exact(items: [Item], gap: Int, layout: Layout) -> Bool {
  require is_well_formed(items, layout)

  (every index in 0..items.size {
    every moment: Int {
      if is_running(items[index], gap, moment) {
        count_running(items, gap, moment) <= layout.clusters[layout.cluster_of[index]].lanes_needed
      }
    }
  })
    and every number in 0..layout.clusters.size {
      any index in 0..items.size {
        layout.cluster_of[index] == number
          and count_running(items, gap, items[index].start) == layout.clusters[number].lanes_needed
      }
    }
}

// A cluster's width is what it needs, or the limit if that's less.
pub spec fn widths_are_least(max_lanes: Int?, layout: Layout) -> Bool {
  every cluster in layout.clusters {
    cluster.width == min(cluster.lanes_needed, max_lanes else cluster.lanes_needed)
  }
}
