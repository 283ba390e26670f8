// Gives each cluster of turns its times, its width and its list of items.

import ../spanlanes { Cluster }
import ./clustering { Clustering, is_numbered }
import ./sweep { Item, is_order, turn_in }

// Says whether the clusters list the items of the first cluster_of.size turns, in that order.
pub spec fn lists_turns(order: [Size], cluster_of: [Size], clusters: [Cluster]) -> Bool {
  require is_order(order) and cluster_of.size <= order.size

  (every turn, number in cluster_of {
    number < clusters.size and clusters[number].items.has(order[turn])
  })
    and every number, cluster in clusters {
      (every index in cluster.items {
        0 <= turn_in(order, index) < cluster_of.size and cluster_of[turn_in(order, index)] == number
      })
        and every b in 0..cluster.items.size {
          every a in 0..b {
            turn_in(order, cluster.items[a]) < turn_in(order, cluster.items[b])
          }
        }
    }
}

// Says whether each cluster runs from the earliest start of those turns to their latest end.
pub spec fn spans_turns(
  items: [Item],
  order: [Size],
  cluster_of: [Size],
  clusters: [Cluster],
) -> Bool {
  require is_order(order) and cluster_of.size <= order.size and order.size == items.size

  (every turn, number in cluster_of {
    number < clusters.size
      and clusters[number].start <= items[order[turn]].start
      and items[order[turn]].end <= clusters[number].end
  })
    and every number, cluster in clusters {
      (any turn in 0..cluster_of.size {
        cluster_of[turn] == number and items[order[turn]].start == cluster.start
      })
        and any turn in 0..cluster_of.size {
          cluster_of[turn] == number and items[order[turn]].end == cluster.end
        }
    }
}

pub fn describe_clusters(
  items: [Item],
  order: [Size],
  clustering: Clustering,
  lane_limit: Size,
) -> List<Cluster> {
  proved require order.size == items.size and is_order(order)
  proved require clustering.cluster_of.size == order.size
  proved require is_numbered(clustering.cluster_of, clustering.peaks.size)
  proved require every b in 0..order.size {
    every a in 0..b { items[order[a]].start <= items[order[b]].start }
  }

  claim result.size == clustering.peaks.size
  claim every number in 0..result.size {
    result[number].lanes_needed == clustering.peaks[number]
      and result[number].width == min(clustering.peaks[number], lane_limit)
  }

  claim lists_turns(order, clustering.cluster_of, result)
  claim spans_turns(items, order, clustering.cluster_of, result)

  var clusters = List<Cluster>()
  for turn, index in order {
    invariant clusters.size == if turn == 0 { 0 } else { clustering.cluster_of[turn - 1] + 1 }
    invariant lists_turns(order, clustering.cluster_of[..turn], clusters)
    invariant spans_turns(items, order, clustering.cluster_of[..turn], clusters)

    Item { start, end, .. } = items[index]
    number = clustering.cluster_of[turn]
    if number == clusters.size {
      lanes_needed = clustering.peaks[number]
      clusters.push(Cluster {
        start,
        end,
        width: min(lanes_needed, lane_limit),
        lanes_needed,
        items: [],
      })
    }

    edit cluster = clusters[number]
    cluster.end = max(cluster.end, end)
    cluster.items.push(index)
  }

  clusters
}
