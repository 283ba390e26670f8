// Proves uses_every_lane, by looking at each cluster's busiest turn.

part of spanlanes

// If one of the running turns overflowed, it found every lane taken. Otherwise they're all in
// different lanes, and there are at least as many of them as there are lanes.
proof fn busy_turn_fills_lanes(
  turns: Turns,
  lanes: [Size?],
  cluster_of: [Size],
  count: Int,
  turn: Int,
) {
  spec reach = turns.reach
  spec widths = turns.widths

  require turns.is_dealt(lanes), 0 <= turn < reach.size
  require is_split(reach, cluster_of, count), cluster_of.size == reach.size
  require every other in 0..reach.size {
    cluster_of[other] != cluster_of[turn] or widths[other] == widths[turn]
  }

  require widths[turn] <= running_at(reach, turn)

  claim every lane in 0..widths[turn] {
    any other in 0..reach.size {
      cluster_of[other] == cluster_of[turn] and lane_at(lanes, other) == lane
    }
  }

  prove every other in 0..=turn {
    if turn < reach[other] { cluster_of[other] == cluster_of[turn] }
  }

  if range_list(0, turn + 1)
      .all(other => not reaches_past(reach, other, turn) or lane_at(lanes, other) >= 0) {
    counts_by_turn(reach, turn, turn + 1)
    each_needs_a_lane(
      turn + 1,
      other => reaches_past(reach, other, turn),
      other => lane_at(lanes, other),
      widths[turn],
    )
  }
}

spec fn uses_lane(items: [Item], layout: Layout, number: Int, lane: Int) -> Bool {
  require is_well_formed(items, layout)

  any index in 0..items.size {
    layout.cluster_of[index] == number and lane_in(layout, index) == lane
  }
}

proof fn busiest_turn_uses_lanes(
  items: [Item],
  gap: Int,
  passes: Passes,
  layout: Layout,
  turn: Int,
) {
  spec number = passes.clustering.cluster_of[turn]

  require is_assembled(items, gap, passes, layout), has_clusters(items, gap, passes, layout)
  require 0 <= turn < items.size,
    layout.clusters[number].width <= running_at(passes.turns.reach, turn)
  require every index in 0..items.size {
    layout.cluster_of[index] != number or not is_left_out(items, layout, index)
  }

  claim every lane in 0..layout.clusters[number].width { uses_lane(items, layout, number, lane) }

  Passes { order, clustering, turns, lanes, .. } = passes
  prove every other in 0..items.size {
    if clustering.cluster_of[other] == number {
      layout.cluster_of[order[other]] == number
        and turns.widths[other] == layout.clusters[number].width
        and (lane_at(lanes, other) < 0 or lane_in(layout, order[other]) == lane_at(lanes, other))
    }
  }

  busy_turn_fills_lanes(turns, lanes, clustering.cluster_of, clustering.peaks.size, turn)
}

// An item that's left out found every lane in use, by items that it overlaps.
proof fn left_out_item_uses_lanes(
  items: [Item],
  gap: Int,
  max_lanes: Int?,
  layout: Layout,
  index: Int,
) {
  require is_well_formed(items, layout), clusters_are_linked(items, gap, layout)
  require widths_are_least(max_lanes, layout),
    overflows_only_when_full(items, gap, max_lanes, layout)
  require 0 <= index < items.size, is_left_out(items, layout, index)
  claim every lane in 0..width_in(layout, index) {
    uses_lane(items, layout, layout.cluster_of[index], lane)
  }
}

proof fn every_lane_used(items: [Item], gap: Int, max_lanes: Int?, passes: Passes, layout: Layout) {
  require is_assembled(items, gap, passes, layout), has_clusters(items, gap, passes, layout)
  require clusters_are_linked(items, gap, layout), widths_are_least(max_lanes, layout)
  require overflows_only_when_full(items, gap, max_lanes, layout)
  claim uses_every_lane(items, layout)

  Clustering { cluster_of, peaks } = passes.clustering
  prove every turn in 0..items.size {
    if running_at(passes.turns.reach, turn) == peaks[cluster_of[turn]] {
      every lane in 0..layout.clusters[cluster_of[turn]].width {
        uses_lane(items, layout, cluster_of[turn], lane)
      }
    }
  } by {
    if range_list(0, items.size).first_where(index => {
      0 <= index < items.size
        and layout.cluster_of[index] == cluster_of[turn]
        and is_left_out(items, layout, index)
    }) is some(index) {
      left_out_item_uses_lanes(items, gap, max_lanes, layout, index)
    } else {
      busiest_turn_uses_lanes(items, gap, passes, layout, turn)
    }
  }

  prove every number in 0..peaks.size {
    every lane in 0..layout.clusters[number].width { uses_lane(items, layout, number, lane) }
  }
}
