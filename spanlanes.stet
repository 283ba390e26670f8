// Deals overlapping spans into the fewest parallel lanes, for calendars and timelines.

pub module

import ./passes/clustering { Clustering }
import ./passes/sweep { Sweep }

pub type Item = sweep.Item

// A group of items that are linked by overlaps, counting the gap.
pub data Cluster {
  start: Int,          // The earliest start of its items.
  end: Int,            // The latest end of its items, without the gap.
  lanes_needed: Size,  // How many items run at its busiest moment.
  items: List<Size>,   // The indexes of its items, in order of their starts.
}

pub data Layout {
  clusters: List<Cluster>,  // In order of time.
  cluster_of: List<Size>,   // For each item, its index in clusters.
}

// ends_before_start holds the index of the first such item.
pub type Problem = ends_before_start(Size) | negative_gap

Problem is Shown {
  fn text(self) -> Text {
    match self {
      :ends_before_start(index) => "item {index} ends before it starts"
      :negative_gap => "the gap is negative"
    }
  }
}

// Lays out items, which may be in any order. gap is the breathing room: the least distance from
// one item's end to the next one's start in the same lane.
pub fn arrange(items: [Item], gap: Int = 0) -> Layout fails Problem {
  if gap < 0 { fail :negative_gap }
  if items.find_where(item => item.end < item.start) is some(index) {
    fail :ends_before_start(index)
  }

  Sweep { order, reach } = Sweep(items, gap)
  clustering = Clustering(reach)

  turn_of = turns_by_item(order)
  Layout {
    clusters: describe_clusters(items, order, clustering),
    cluster_of: turn_of.map(turn => clustering.cluster_of[turn]),
  }
}

fn turns_by_item(order: [Size]) -> List<Size> {
  var turn_of = List.filled(order.size, Size(0))
  for turn, index in order { turn_of[index] = turn }
  turn_of
}

fn describe_clusters(items: [Item], order: [Size], clustering: Clustering) -> List<Cluster> {
  var clusters = List<Cluster>()
  for turn, index in order {
    Item { start, end, .. } = items[index]
    number = clustering.cluster_of[turn]
    if number == clusters.size {
      clusters.push(Cluster { start, end, lanes_needed: clustering.peaks[number], items: [] })
    }

    edit cluster = clusters[number]
    cluster.end = max(cluster.end, end)
    cluster.items.push(index)
  }

  clusters
}
