// Carries what's proved about clusters of turns over to the caller's items and times.

part of spanlanes

// Says that the layout has the clusters that were found for the turns.
spec fn has_clusters(items: [Item], gap: Int, passes: Passes, layout: Layout) -> Bool {
  Clustering { cluster_of, peaks } = passes.clustering
  is_well_formed(items, layout)
    and is_sweep(items, gap, passes.order, passes.turns.reach)
    and is_inverse(passes.order, passes.turn_of)
    and cluster_of.size == items.size
    and peaks.size == layout.clusters.size
    and is_split(passes.turns.reach, cluster_of, peaks.size)
    and are_peaks(passes.turns.reach, cluster_of, peaks)
    and (every index in 0..items.size {
      layout.cluster_of[index] == cluster_of[passes.turn_of[index]]
    })
    and every number in 0..layout.clusters.size {
      layout.clusters[number].lanes_needed == peaks[number]
    }
}

proof fn clusters_rise(reach: [Size], cluster_of: [Size], count: Int, a: Int, b: Int) {
  require is_split(reach, cluster_of, count), 0 <= a <= b < cluster_of.size
  decreases b
  claim cluster_of[a] <= cluster_of[b]

  if a < b { clusters_rise(reach, cluster_of, count, a, b - 1) }
}

// Goes back to the first turn that starts with b, which some earlier turn has to overlap.
proof fn has_link(
  items: [Item],
  gap: Int,
  order: [Size],
  reach: [Size],
  cluster_of: [Size],
  count: Int,
  a: Int,
  b: Int,
) {
  require is_sweep(items, gap, order, reach),
    is_split(reach, cluster_of, count),
    cluster_of.size == items.size
  require 0 <= a < items.size, 0 <= b < items.size
  decreases b
  claim if cluster_of[a] == cluster_of[b] and items[order[a]].start < items[order[b]].start {
    any link in items {
      link.start < items[order[b]].start and is_running(link, gap, items[order[b]].start)
    }
  }

  if a < b {
    clusters_rise(reach, cluster_of, count, a, b - 1)
    has_link(items, gap, order, reach, cluster_of, count, a, b - 1)
  }
}

proof fn linked_clusters(items: [Item], gap: Int, passes: Passes, layout: Layout) {
  require has_clusters(items, gap, passes, layout)
  claim clusters_are_linked(items, gap, layout)

  prove every a in 0..items.size {
    every b in 0..items.size {
      if layout.cluster_of[a] == layout.cluster_of[b] and items[a].start < items[b].start {
        any link in items {
          link.start < items[b].start and is_running(link, gap, items[b].start)
        }
      }
    }
  } by {
    has_link(
      items,
      gap,
      passes.order,
      passes.turns.reach,
      passes.clustering.cluster_of,
      passes.clustering.peaks.size,
      passes.turn_of[a],
      passes.turn_of[b],
    )
  }
}

// Counts the running items among the first `turns` turns.
spec fn count_dealt(items: [Item], gap: Int, order: [Size], turns: Int, moment: Int) -> Int {
  require order.size == items.size and is_order(order) and 0 <= turns <= order.size

  order[..turns].count(index => index < items.size and is_running(items[index], gap, moment))
}

proof fn counts_all(items: [Item], gap: Int, order: [Size], moment: Int) {
  require order.size == items.size, is_order(order)
  claim count_dealt(items, gap, order, order.size, moment) == count_running(items, gap, moment)

  indexes = order.map(index => Int(index))
  prove count_dealt(items, gap, order, order.size, moment)
    == indexes.count(index => items.get(index) is some(item) and is_running(item, gap, moment))
}

// At its own start, a turn finds running all that it counted, and perhaps later turns too.
proof fn counts_at_least(
  items: [Item],
  gap: Int,
  order: [Size],
  reach: [Size],
  turn: Int,
  turns: Int,
) {
  require is_sweep(items, gap, order, reach), 0 <= turn < items.size, 0 <= turns <= items.size
  decreases turns
  claim reach[..min(turns, turn + 1)].count(until => until > turn)
    <= count_dealt(items, gap, order, turns, items[order[turn]].start)

  if turns > 0 { counts_at_least(items, gap, order, reach, turn, turns - 1) }
}

// All that's running at a moment was counted by the last turn that starts by then.
proof fn counts_at_most(
  items: [Item],
  gap: Int,
  order: [Size],
  reach: [Size],
  last: Int,
  turns: Int,
  moment: Int,
) {
  require is_sweep(items, gap, order, reach), 0 <= last < items.size, 0 <= turns <= items.size
  require items[order[last]].start <= moment,
    last + 1 == items.size or moment < items[order[last + 1]].start
  decreases turns
  claim count_dealt(items, gap, order, turns, moment)
    <= reach[..min(turns, last + 1)].count(until => until > last)

  if turns > 0 {
    counts_at_most(items, gap, order, reach, last, turns - 1, moment)
  }
}

proof fn peak_covers(
  items: [Item],
  gap: Int,
  passes: Passes,
  layout: Layout,
  turn: Int,
  moment: Int,
) {
  spec clustering = passes.clustering

  require has_clusters(items, gap, passes, layout), 0 <= turn < items.size
  require is_running(items[passes.order[turn]], gap, moment)

  claim count_running(items, gap, moment) <= clustering.peaks[clustering.cluster_of[turn]]

  (order, reach) = (passes.order, passes.turns.reach)
  last = last_started(items, order, turn, moment)
  counts_at_most(items, gap, order, reach, last, items.size, moment)
  counts_all(items, gap, order, moment)
}

spec fn last_started(items: [Item], order: [Size], from: Int, moment: Int) -> Int {
  require order.size == items.size and is_order(order) and 0 <= from < order.size
  require items[order[from]].start <= moment
  decreases order.size - from
  claim from <= result < order.size and items[order[result]].start <= moment
  claim result + 1 == order.size or moment < items[order[result + 1]].start

  if from + 1 < order.size and items[order[from + 1]].start <= moment {
    last_started(items, order, from + 1, moment)
  } else {
    from
  }
}

proof fn exact_needs(items: [Item], gap: Int, passes: Passes, layout: Layout) {
  require has_clusters(items, gap, passes, layout)
  claim needs_are_exact(items, gap, layout)

  (order, turn_of, reach) = (passes.order, passes.turn_of, passes.turns.reach)
  prove every index in 0..items.size {
    every moment: Int {
      if is_running(items[index], gap, moment) {
        count_running(items, gap, moment) <= layout.clusters[layout.cluster_of[index]].lanes_needed
      }
    }
  } by {
    peak_covers(items, gap, passes, layout, turn_of[index], moment)
  }

  prove every turn in 0..items.size {
    running_at(reach, turn)
      <= count_running(items, gap, items[order[turn]].start)
      <= passes.clustering.peaks[passes.clustering.cluster_of[turn]]
  } by {
    counts_at_least(items, gap, order, reach, turn, items.size)
    counts_all(items, gap, order, items[order[turn]].start)
  }
}

// If a turn overflowed, more than its width are running by the end of its batch.
proof fn full_means_busier(turns: Turns, lanes: [Size?], turn: Int) {
  require turns.is_dealt(lanes), 0 <= turn < lanes.size, lanes[turn] is none
  claim turns.widths[turn] < running_at(turns.reach, turns.batch_ends[turn] - 1)

  end = turns.batch_ends[turn]
  counts_by_turn(turns.reach, end - 1, end)
  one_more_than_lanes(
    end,
    other => reaches_past(turns.reach, other, end - 1),
    other => lane_at(lanes, other),
    turn,
    turns.widths[turn],
  )
}

proof fn overflow_is_forced(
  items: [Item],
  gap: Int,
  max_lanes: Int?,
  passes: Passes,
  layout: Layout,
) {
  spec choice = passes.choice

  require is_assembled(items, gap, passes, layout), has_clusters(items, gap, passes, layout)
  require widths_are_least(max_lanes, layout), is_dealing_order(items, max_lanes, passes.order)
  require has_choice(items, passes, layout)
  require every cluster in layout.clusters {
    cluster.width == min(cluster.lanes_needed, choice.limit)
  }

  claim overflows_only_when_full(items, gap, max_lanes, layout)

  prove every index in 0..items.size {
    if layout.placements[index] is none and not is_ranked(items, layout, index) {
      max_lanes is some(limit)
        and width_in(layout, index) < layout.clusters[layout.cluster_of[index]].lanes_needed
        and every lane in 0..limit { finds_taken(items, gap, max_lanes, layout, index, lane) }
    }
  } by {
    full_means_busier(passes.turns, passes.lanes, passes.turn_of[index])
    same_taken(items, gap, max_lanes, passes, layout, index)
  }

  prove every index in 0..items.size {
    if is_left_out(items, layout, index) {
      max_lanes == choice.limit
        and is_crowded_out(items, gap, max_lanes, layout, index, choice.limit)
    }
  } by {
    left_out_was_crowded_out(items, gap, max_lanes, passes, layout, passes.turn_of[index])
  }
}
