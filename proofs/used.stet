// Shows that a cluster has an item in each of its lanes, by looking at its busiest turn.

part of spanlanes

spec fn running_turns(reach: [Size], turn: Int, turns: Int) -> [Int] {
  require 0 <= turns <= reach.size
  decreases turns
  claim result.size == reach[..turns].count(until => until > turn)
  claim every each in result { 0 <= each < turns and turn < reach[each] }
  claim every b in 0..result.size {
    every a in 0..b { result[a] < result[b] }
  }

  if turns == 0 { return [] }
  before = running_turns(reach, turn, turns - 1)
  if turn < reach[turns - 1] { before + [turns - 1] } else { before }
}

spec fn lane_at(lanes: [Size?], turn: Int) -> Int {
  if 0 <= turn < lanes.size and lanes[turn] is some(lane) { lane } else { -1 }
}

// If one of the running turns overflowed, it found every lane taken. Otherwise they're all in
// different lanes, and there are at least as many of them as there are lanes.
proof fn busy_turn_fills_lanes(
  turns: Turns,
  lanes: [Size?],
  cluster_of: [Size],
  count: Int,
  turn: Int,
) {
  spec reach = turns.reach
  spec widths = turns.widths

  require turns.is_dealt(lanes), 0 <= turn < reach.size
  require is_split(reach, cluster_of, count), cluster_of.size == reach.size
  require every other in 0..reach.size {
    cluster_of[other] != cluster_of[turn] or widths[other] == widths[turn]
  }

  require widths[turn] <= running_at(reach, turn)

  claim every lane in 0..widths[turn] {
    any other in 0..reach.size {
      cluster_of[other] == cluster_of[turn] and lane_at(lanes, other) == lane
    }
  }

  running = running_turns(reach, turn, turn + 1)
  prove every other in running { cluster_of[other] == cluster_of[turn] }
  if running.all(other => lane_at(lanes, other) >= 0) {
    pigeonhole_in_range(running, other => lane_at(lanes, other), 0, widths[turn])
  }
}

proof fn every_lane_used(
  items: [Item],
  gap: Int,
  passes: Passes,
  clustering: Clustering,
  layout: Layout,
) {
  require is_assembled(items, gap, passes, layout),
    has_clusters(items, gap, passes, clustering, layout)
  require every cluster in layout.clusters { cluster.width <= cluster.lanes_needed }
  claim uses_every_lane(items, layout)

  Passes { order, turns, lanes, .. } = passes
  Turns { reach, widths, .. } = turns
  Clustering { cluster_of, peaks } = clustering
  prove every turn in 0..items.size {
    layout.cluster_of[order[turn]] == cluster_of[turn]
      and widths[turn] == layout.clusters[cluster_of[turn]].width
  }

  prove every turn in 0..items.size {
    if running_at(reach, turn) == peaks[cluster_of[turn]] {
      every lane in 0..widths[turn] {
        any other in 0..items.size {
          cluster_of[other] == cluster_of[turn] and lane_at(lanes, other) == lane
        }
      }
    }
  } by {
    busy_turn_fills_lanes(turns, lanes, cluster_of, peaks.size, turn)
  }

  prove every number in 0..peaks.size {
    every lane in 0..layout.clusters[number].width {
      any turn in 0..items.size { cluster_of[turn] == number and lane_at(lanes, turn) == lane }
    }
  }

  prove every turn in 0..items.size {
    if lane_at(lanes, turn) >= 0 {
      layout.placements[order[turn]] is some(placed) and placed.lane == lane_at(lanes, turn)
    }
  }
}
